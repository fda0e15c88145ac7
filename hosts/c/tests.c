// Tests the library as C sees it, with made-up elements that can be checked by hand.
#include <math.h>
#include <pthread.h>
#include <stdio.h>
#include <stdlib.h>
#include <string.h>
#include "isotopes.h"

#define COUNT(array) (sizeof(array) / sizeof *(array))
#define ELEMENT(symbol) {{(const uint8_t *)#symbol, sizeof #symbol - 1}, {symbol, COUNT(symbol)}}
#define EXPECT(condition) \
  do { if (!(condition)) { printf("FAILED at line %d: %s\n", __LINE__, #condition); exit(1); } } while (0)

static const isotopes_Isotope
  A[] = {{10, 0.5}, {11, 0.5}},
  B[] = {{100, 0.75}, {100.1, 0.25}},
  M[] = {{5, 1}},
  Bad[] = {{NAN, 1}};
static const isotopes_Element table[] = {ELEMENT(A), ELEMENT(B), ELEMENT(M), ELEMENT(Bad)};
static const isotopes_Settings sharp = {.charge = 0, .resolution = 1e6, .cutoff = 0};

static isotopes_ClusterOrProblem predict(const char *formula, isotopes_Settings settings) {
  isotopes_Bytes bytes = {(const uint8_t *)formula, strlen(formula)};
  return isotopes_predict(bytes, (isotopes_ElementSlice){table, COUNT(table)}, &settings);
}

static isotopes_ClusterOrProblem predict_ion(const char *formula, const char *ion, isotopes_Settings settings) {
  isotopes_Bytes formula_bytes = {(const uint8_t *)formula, strlen(formula)};
  isotopes_Bytes ion_bytes = {(const uint8_t *)ion, strlen(ion)};
  return isotopes_predict_ion(formula_bytes, ion_bytes, (isotopes_ElementSlice){table, COUNT(table)}, &settings);
}

static bool is_near(double a, double b) { return fabs(a - b) <= 1e-9; }

// Compares a result with the expected peaks, and frees it.
static bool matches(isotopes_ClusterOrProblem result, double discarded, const isotopes_Peak *peaks, size_t size) {
  if (result.kind != isotopes_ClusterOrProblem_ok) return false;
  bool is_same = result.ok.peaks.size == size && is_near(result.ok.discarded, discarded);
  for (size_t i = 0; is_same && i < size; i++) {
    isotopes_Peak peak = result.ok.peaks.data[i];
    is_same = is_near(peak.mz, peaks[i].mz) && is_near(peak.probability, peaks[i].probability) &&
              is_near(peak.height, peaks[i].height);
  }
  isotopes_drop_Cluster(&result.ok);
  return is_same;
}

#define EXPECT_PEAKS(result, discarded, ...) \
  do { const isotopes_Peak peaks[] = {__VA_ARGS__}; EXPECT(matches(result, discarded, peaks, COUNT(peaks))); } while (0)

static isotopes_Problem problem_of(isotopes_ClusterOrProblem result) {
  EXPECT(result.kind == isotopes_ClusterOrProblem_failed);
  return result.failed;
}

static bool is_mistake(const char *formula, isotopes_MistakeKind kind, int64_t start, int64_t size) {
  isotopes_Problem problem = problem_of(predict(formula, sharp));
  return problem.kind == isotopes_Problem_bad_formula && problem.bad_formula.kind == kind &&
         problem.bad_formula.start == start && problem.bad_formula.size == size;
}

static void test_peaks(void) {
  EXPECT_PEAKS(predict("A2", sharp), 0, {20, 0.25, 0.5}, {21, 0.5, 1}, {22, 0.25, 0.5});
  EXPECT_PEAKS(predict("(A(M)2)2", sharp), 0, {40, 0.25, 0.5}, {41, 0.5, 1}, {42, 0.25, 0.5});

  isotopes_Settings settings = sharp;
  settings.charge = 2;
  EXPECT_PEAKS(predict("M4", settings), 0, {10 - isotopes_electron_mass, 1, 1});
  settings.charge = -1;
  EXPECT_PEAKS(predict("M4", settings), 0, {20 + isotopes_electron_mass, 1, 1});

  settings = sharp;
  settings.resolution = 1000;
  EXPECT_PEAKS(predict("B", settings), 0, {100, 0.75, 1}, {100.1, 0.25, 1.0 / 3});
  settings.resolution = 999;
  EXPECT_PEAKS(predict("B", settings), 0, {100.025, 1, 1});

  settings = sharp;
  settings.cutoff = 0.5;
  EXPECT_PEAKS(predict("A4", settings), 0.125, {41, 0.25, 2.0 / 3}, {42, 0.375, 1}, {43, 0.25, 2.0 / 3});
}

static void test_problems(void) {
  EXPECT(is_mistake("A2(BZz)3", isotopes_MistakeKind_unknown_element, 4, 2));
  EXPECT(is_mistake("A(B(M)2", isotopes_MistakeKind_unclosed_group, 1, 1));
  EXPECT(is_mistake("A\xb2", isotopes_MistakeKind_unexpected_character, 1, 1));
  EXPECT(is_mistake("", isotopes_MistakeKind_empty_formula, 0, 0));

  isotopes_Problem problem = problem_of(predict("ABad", sharp));
  EXPECT(problem.kind == isotopes_Problem_bad_table && problem.bad_table.element == 3);

  problem = problem_of(predict("A", (isotopes_Settings){0}));
  EXPECT(problem.kind == isotopes_Problem_bad_setting && problem.bad_setting == isotopes_Setting_resolution);

  problem = problem_of(isotopes_predict((isotopes_Bytes){NULL, 0}, (isotopes_ElementSlice){NULL, 0}, &sharp));
  EXPECT(problem.kind == isotopes_Problem_bad_formula);
}

static void test_ions(void) {
  EXPECT_PEAKS(predict("[11A:75%]", sharp), 0, {10, 0.25, 1.0 / 3}, {11, 0.75, 1});
  EXPECT_PEAKS(predict_ion("AM", "[2M+[11A]-2A]-", sharp), 0, {21 + isotopes_electron_mass, 1, 1});

  isotopes_Problem problem = problem_of(predict_ion("AM", "[M-2A]+", sharp));
  EXPECT(problem.kind == isotopes_Problem_bad_ion && problem.bad_ion.kind == isotopes_MistakeKind_missing_atoms);
  EXPECT(problem.bad_ion.start == 2 && problem.bad_ion.size == 3);

  problem = problem_of(predict_ion("A", "[M]+", (isotopes_Settings){.charge = 2, .resolution = 1}));
  EXPECT(problem.kind == isotopes_Problem_bad_setting && problem.bad_setting == isotopes_Setting_ion_charge);
}

static void test_pasted_text(void) {
  EXPECT_PEAKS(predict("\t( A  M )2 \r\n", sharp), 0, {30, 0.25, 0.5}, {31, 0.5, 1}, {32, 0.25, 0.5});
  EXPECT_PEAKS(predict_ion("A M", "[2M + [11A] - 2A]-\n", sharp), 0, {21 + isotopes_electron_mass, 1, 1});
  EXPECT(is_mistake(" A2 (B Zz)3", isotopes_MistakeKind_unknown_element, 7, 2));
  EXPECT(is_mistake("A2 5B", isotopes_MistakeKind_unexpected_character, 2, 1));
  EXPECT(is_mistake("  \n", isotopes_MistakeKind_empty_formula, 0, 0));
}

// Older software may have stored these numbers.
_Static_assert(isotopes_Problem_too_much_work == 3 && isotopes_MistakeKind_unclosed_group == 7 &&
               isotopes_Setting_work_limit == 3, "a new case goes last");

static void test_running_out_of_memory(void) {
  isotopes_Heap heap = {.limit = 100 * 1000};
  EXPECT(isotopes_TRY(&heap, predict("A9999", sharp)) != isotopes_RETURNED);
  isotopes_free_heap(&heap);
}

static void *repeat_tests(void *unused) {
  for (int i = 0; i < 100; i++) {
    test_peaks();
    test_ions();
  }
  return unused;
}

static void test_threads(void) {
  pthread_t threads[4];
  for (size_t i = 0; i < COUNT(threads); i++) EXPECT(pthread_create(&threads[i], NULL, repeat_tests, NULL) == 0);
  for (size_t i = 0; i < COUNT(threads); i++) EXPECT(pthread_join(threads[i], NULL) == 0);
}

int main(void) {
  test_peaks();
  test_problems();
  test_ions();
  test_pasted_text();
  test_running_out_of_memory();
  test_threads();
  puts("The C tests passed.");
  return 0;
}
