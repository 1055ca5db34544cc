import test_tabs { open_tab, wait }
import ./looking { color, is_shaded_snow, is_sunlit_snow, open_yard }

with test_tabs

test "a browser without WebGPU is told so" {
  tab = open_tab("/")
  wait(100ms)
  expect tab.is_visible("This page needs WebGPU.")
}

test "the lawn is white in the sun, and blue in the fir's shadow" {
  tab = open_yard()
  expect is_sunlit_snow(color(tab, 400, 100))
  expect is_shaded_snow(color(tab, 170, 135))
}
