#include "lib/linksizer_rt.c"
#include "lib/linksizer_try.c"
