import random
import test_tabs { css, role }
import ../page_helpers {
  click_patch, grow_for, hungry, is_in_window, open_paused, open_with_jar, reload, too_rich, total,
}
import ../rules/design { good_likeness, landscape_score }
import ../rules/jar { Jar, after_days, after_eggs, with_snacks, without_paper }

with test_tabs

test "two eggs bring the sulfur warning, and it outlasts a reload" {
  set_time_limit(3m)
  tab = open_with_jar(after_eggs(1, 2))
  expect tab.is_visible(too_rich)
  expect total(tab) == survey.count_sulfur(Jar(1)).total() + 840_000
  reload(tab)
  expect tab.is_visible(too_rich)
}

test "nails clear the sulfur warning in time, and leave the total as it was" {
  set_time_limit(3m)
  tab = open_with_jar(after_eggs(1, 2))
  tab.set_frame_rate(4)
  before = total(tab)
  tab.click("Iron nail")
  for column in [16, 43] { click_patch(tab, column, 76) }
  expect tab.is_visible(too_rich)
  grow_for(tab, 30)
  expect not tab.is_visible(too_rich) and total(tab) == before
}

test "no egg is refused while the warning shows, and a new jar has no warning" {
  set_time_limit(2m)
  tab = open_paused()
  before = total(tab)
  tab.click("Egg yolk")
  for eggs in 1..=12 {
    click_patch(tab, eggs * 4, 76)
    expect total(tab) == before + eggs * 420_000 and tab.is_visible(too_rich) == (eggs >= 2)
  }

  tab.click("New jar")
  tab.click("Fill a new jar")
  expect not tab.is_visible(too_rich)
}

// How many nails a keeper tries, and where.
type Cure = nothing | too_few | near_the_top | in_the_deep_mud | along_the_bottom

test "after eggs and any try at a cure, the page warns just when the landscape won't grow" {
  set_time_limit(5m)
  (draw, cure) = (each(1, 2), each(Cure.all))
  var rng = random.new(draw * 10 + Int(cure))
  eggs = 3 + rng.below(10)
  (nails, row) = match cure {
    :nothing => (0, 76)
    :too_few => (eggs / 4, 76)
    :near_the_top => (eggs * 2, 14 + rng.below(5))
    :in_the_deep_mud => (eggs + 3, 66 + rng.below(15))
    :along_the_bottom => (eggs + 3, 84 + rng.below(6))
  }

  jar = after_days(with_snacks(after_eggs(u32(rng.below(1000)), eggs), :nail, nails, row), 30)
  expect open_with_jar(jar).is_visible(too_rich) == (landscape_score(jar) < good_likeness)
}

test "a hungry jar asks for paper until it has some" {
  tab = open_with_jar(without_paper(Jar(1)))
  expect tab.is_visible(hungry)
  tab.click("Paper")
  click_patch(tab, 20, 70)
  expect not tab.is_visible(hungry)
}

test "a jar that's too hungry for a landscape on day 220 says so" {
  set_time_limit(3m)
  jar = after_days(Jar(4), 220)
  expect landscape_score(jar) < good_likeness
  expect open_with_jar(jar).is_visible(hungry)
}

fn rich_and_hungry() -> Jar {
  var jar = after_eggs(1, 6)
  while not survey.is_hungry(jar) { jar.pass_hour() }
  jar
}

test "both warnings can be read with any project's score, on a laptop and on a phone" {
  set_time_limit(3m)
  tab = open_with_jar(rich_and_hungry())
  tab.click("Egg yolk")
  for (width, height) in [(1366, 820), (390, 800)] {
    tab.resize(width, height)
    for project in ["Rainbow", "Landscape", "Initial"] {
      tab.click(project)
      tab.scroll_by(css(".score"), 0.0, -5000.0)

      // A laptop needs no scrolling at all, and a phone just enough to reach the score.
      if width == 390 {
        score = tab.bounding_box(css(".score"))
        tab.scroll_by(css("h1"), 0.0, score.y + score.height + 2.0 - F64(height))
      }

      for target in [css(".score"), css("p", text: too_rich), css("p", text: hungry)] {
        expect is_in_window(tab, target, width, height)
      }
    }
  }
}

test "each warning has a status to itself, and paper clears only the one for hunger" {
  set_time_limit(3m)
  tab = open_with_jar(rich_and_hungry())
  statuses = tab.count(role(:status))
  expect tab.texts(role(:status)).has(too_rich) and tab.texts(role(:status)).has(hungry)
  tab.click("Paper")
  click_patch(tab, 27, 76)
  expect tab.is_visible(too_rich) and not tab.is_visible(hungry)

  // A status that came with its text wouldn't be announced, so the empty one has to stay.
  expect tab.count(role(:status)) == statuses
}
