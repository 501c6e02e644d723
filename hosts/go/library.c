#include "lib/mealorders_rt.c"
#include "lib/mealorders_try.c"
