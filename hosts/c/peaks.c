// A small caller, which plots a formula's peaks as text. A real one would load a full table.
#include <errno.h>
#include <stdio.h>
#include <stdlib.h>
#include <string.h>
#include "isotopes.h"

#define COUNT(array) (sizeof(array) / sizeof *(array))
#define ELEMENT(symbol) {{(const uint8_t *)#symbol, sizeof #symbol - 1}, {symbol, COUNT(symbol)}}

static const isotopes_Isotope
  H[] = {{1.00782503, 0.999885}, {2.01410178, 0.000115}},
  C[] = {{12.0, 0.9893}, {13.00335484, 0.0107}},
  N[] = {{14.00307400, 0.99636}, {15.00010890, 0.00364}},
  O[] = {{15.99491462, 0.99757}, {16.99913176, 0.00038}, {17.99915961, 0.00205}},
  P[] = {{30.97376200, 1.0}},
  S[] = {{31.97207117, 0.9499}, {32.97145891, 0.0075}, {33.96786700, 0.0425}, {35.96708071, 0.0001}},
  Cl[] = {{34.96885268, 0.7576}, {36.96590260, 0.2424}},
  Br[] = {{78.9183376, 0.5069}, {80.9162897, 0.4931}},
  Sn[] = {{111.904824, 0.0097}, {113.902783, 0.0066}, {114.903345, 0.0034}, {115.901743, 0.1454},
          {116.902954, 0.0768}, {117.901607, 0.2422}, {118.903311, 0.0859}, {119.902202, 0.3258},
          {121.903444, 0.0463}, {123.905277, 0.0579}},
  Na[] = {{22.98976928, 1.0}},
  K[] = {{38.96370649, 0.932581}, {39.96399817, 0.000117}, {40.96182526, 0.067302}};

static const isotopes_Element table[] = {
  ELEMENT(H), ELEMENT(C), ELEMENT(N), ELEMENT(O), ELEMENT(P), ELEMENT(S), ELEMENT(Cl), ELEMENT(Br), ELEMENT(Sn),
  ELEMENT(Na), ELEMENT(K),
};

static void plot(const isotopes_Cluster *cluster) {
  printf("%16s %12s %9s\n", "m/z", "probability", "height");
  for (size_t i = 0; i < cluster->peaks.size; i++) {
    isotopes_Peak peak = cluster->peaks.data[i];
    printf("%16.5f %12.4e %8.3f%% |", peak.mz, peak.probability, 100 * peak.height);
    for (int column = 0; column + 0.5 < 40 * peak.height; column++) putchar('#');
    putchar('\n');
  }
  printf("%16s %12.4e\n", "discarded", cluster->discarded);
}

static void underline(const char *text, isotopes_Mistake mistake) {
  // A pasted tab or line break would push the text out of line with the marks under it.
  for (const char *c = text; *c; c++) fputc(strchr("\t\r\n", *c) ? ' ' : *c, stderr);
  fprintf(stderr, "\n%*s^", (int)mistake.start, "");
  for (int64_t i = 1; i < mistake.size; i++) {
    bool is_ascii = (unsigned char)text[mistake.start + i] < 0x80;
    if (is_ascii) fputc('~', stderr);
  }
  fputc('\n', stderr);
}

static void explain(const char *formula, const char *ion, const isotopes_Problem *problem) {
  if (problem->kind == isotopes_Problem_bad_formula) underline(formula, problem->bad_formula);
  if (problem->kind == isotopes_Problem_bad_ion) underline(ion, problem->bad_ion);

  isotopes_Text message = isotopes_describe(problem);
  fprintf(stderr, "%.*s\n", (int)message.size, message.data);
  isotopes_drop_Text(&message);
}

static bool read_integer(const char *text, int64_t *number) {
  char *end;
  errno = 0;
  *number = strtoll(text, &end, 10);
  return end != text && *end == '\0' && errno == 0;
}

static bool read_double(const char *text, double *number) {
  char *end;
  *number = strtod(text, &end);
  return end != text && *end == '\0';
}

// A number that isn't a good charge, such as 1.5, is refused. Anything else is left for the library to read.
static bool read_charge_or_ion(const char *text, int64_t *charge, bool *is_ion) {
  double number;
  *is_ion = !read_double(text, &number);
  return *is_ion || read_integer(text, charge);
}

static isotopes_Bytes bytes_of(const char *text) { return (isotopes_Bytes){(const uint8_t *)text, strlen(text)}; }

int main(int argc, char **argv) {
  isotopes_Settings settings = {.work_limit = 10LL * 1000 * 1000 * 1000};
  bool is_ion;
  if (argc != 5 || !read_charge_or_ion(argv[2], &settings.charge, &is_ion) ||
      !read_double(argv[3], &settings.resolution) || !read_double(argv[4], &settings.cutoff)) {
    fputs("usage: peaks FORMULA CHARGE|ION RESOLUTION CUTOFF\n", stderr);
    return 2;
  }

  isotopes_Bytes formula = bytes_of(argv[1]);
  isotopes_ElementSlice elements = {table, COUNT(table)};

  // The work limit doesn't bound memory, and without isotopes_TRY, running out would abort the program.
  isotopes_Heap heap = {.limit = 1000 * 1000 * 1000};
  isotopes_ClusterOrProblem result;
  isotopes_TryStatus status =
    is_ion ? isotopes_TRY(&heap, result = isotopes_predict_ion(formula, bytes_of(argv[2]), elements, &settings))
           : isotopes_TRY(&heap, result = isotopes_predict(formula, elements, &settings));
  bool is_ok = status == isotopes_RETURNED && result.kind == isotopes_ClusterOrProblem_ok;
  if (is_ok) {
    plot(&result.ok);
  } else if (status == isotopes_RETURNED) {
    explain(argv[1], argv[2], &result.failed);
  } else if (status == isotopes_OUT_OF_MEMORY) {
    fputs("this needs too much memory: raise the cutoff, or lower the resolution\n", stderr);
  } else {
    fprintf(stderr, "%s\n", isotopes_stopped());
  }

  isotopes_free_heap(&heap);  // This frees the result too.
  return is_ok ? 0 : 1;
}
