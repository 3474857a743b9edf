#include "lib/masker_rt.c"
#include "lib/masker_try.c"
