package linksizer

import (
	"bytes"
	"os"
	"os/exec"
	"path/filepath"
	"regexp"
	"strings"
	"testing"
)

func check(t *testing.T, err error) {
	t.Helper()
	if err != nil {
		t.Fatal(err)
	}
}

// runGo runs the go command in a folder, and returns what it prints.
func runGo(t *testing.T, folder string, args ...string) string {
	t.Helper()
	var errOut strings.Builder
	command := exec.Command("go", args...)
	command.Dir, command.Stderr = folder, &errOut
	out, err := command.Output()
	if err != nil {
		t.Fatalf("go %s: %v\n%s", strings.Join(args, " "), err, &errOut)
	}
	return string(out)
}

func TestTheReadmesAgentBuildsFromAVendoredCopyAlone(t *testing.T) {
	example := regexp.MustCompile("(?s)```go\n(.*?)```\n\n```text\n(.*?)```").FindSubmatch(must(os.ReadFile("../README.md")))
	source, output := example[1], string(example[2])

	library, agent := t.TempDir(), t.TempDir()
	check(t, os.CopyFS(library, os.DirFS(".")))
	check(t, os.WriteFile(filepath.Join(agent, "main.go"), source, 0o666))
	runGo(t, agent, "mod", "init", "agent")
	runGo(t, agent, "mod", "edit", "-require", "linksizer@v0.0.0", "-replace", "linksizer="+library)
	expect(t, runGo(t, agent, "run", "."), output)

	runGo(t, agent, "mod", "vendor")
	check(t, os.RemoveAll(library))
	expectWholeBuild(t, filepath.Join(agent, "vendor", "linksizer", "lib"))
	expect(t, runGo(t, agent, "run", "-mod=vendor", "."), output)
}

// expectWholeBuild looks for every file of the library's build, whether or not this machine needs it.
func expectWholeBuild(t *testing.T, folder string) {
	t.Helper()
	for _, file := range must(os.ReadDir("lib")) {
		copied, err := os.ReadFile(filepath.Join(folder, file.Name()))
		if err != nil || !bytes.Equal(copied, must(os.ReadFile(filepath.Join("lib", file.Name())))) {
			t.Errorf("%s isn't vendored", file.Name())
		}
	}
}
