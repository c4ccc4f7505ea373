package main

import (
	"os"
	"os/exec"
	"regexp"
	"strings"
	"testing"
)

// Each of the README's commands runs in go/, and the next block shows how its output ends.
func TestTheReadmesCommandsRunAsShown(t *testing.T) {
	readme, err := os.ReadFile("../../../README.md")
	if err != nil {
		t.Fatal(err)
	}
	const block = "```sh\n([^`]*go run ./cmd/linksize[^`]*)```\n[^`]*```text\n([^`]*)```"
	examples := regexp.MustCompile(block).FindAllStringSubmatch(string(readme), -1)
	if len(examples) == 0 || len(examples) != strings.Count(string(readme), "go run ./cmd/linksize") {
		t.Fatalf("only %d of the commands show their output", len(examples))
	}
	for _, example := range examples {
		command := exec.Command("sh", "-c", example[1])
		command.Dir = "../.."
		if out, err := command.CombinedOutput(); err != nil || !strings.HasSuffix(string(out), "\n"+example[2]) {
			t.Errorf("%s%v, with:\n%s", example[1], err, out)
		}
	}
}
