import test_tabs { wait }
import ../visitor { arrive, sand_near, tally }

with test_tabs

test "the tally follows each handful, and a full plate takes no more" {
  set_time_limit(120s)
  tab = arrive()
  tab.click("Tip it off")
  expect tally(tab) == (0, 32_000, 32_000) and tab.is_disabled("Tip it off")
  tab.click("Sprinkle all over")
  expect tally(tab) == (16_000, 32_000, 48_000)
  expect not tab.is_visible("the plate is full")
  for _ in 0..4 { tab.click("Sprinkle all over") }
  expect tally(tab) == (80_000, 32_000, 112_000)
  expect tab.is_visible("the plate is full") and tab.is_disabled("Sprinkle all over")
  expect tab.is_visible("The plate can't hold any more. Tip it off to start afresh.")
}

test "sand of the chosen color gathers on the chosen pattern's line, and the tally adds up" {
  set_time_limit(120s)
  tab = arrive()
  tab.click("Tip it off")
  tab.click("Pattern 2")
  tab.click("Sky")
  tab.click("Sprinkle all over")
  for _ in 0..9 {
    wait(1s)
    (lying, spilled, poured) = tally(tab)
    expect lying + spilled == poured == 48_000 and spilled > 32_000
  }

  on_line = sand_near(tab, 25.0, 40.0)
  expect on_line.size >= 8 and on_line.all(it => it.b > it.g > it.r)
  expect sand_near(tab, 40.0, 20.0).is_empty()
}
