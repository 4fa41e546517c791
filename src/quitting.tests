import ./game { MirrorNumber }
import ./player { MoveKeys, keys_for, pick_keys, run, screen_after }
import ./screen_text { dialog_on, figures }

const quit_title = "Quit this game?"

test "with nothing to lose, q exits at once from any screen, on a terminal of any size" {
  keys = each("q", "?q", "fq", "fyq", "pq", "p1xq", "1fyq", "p1pfyq", "1fyrq")
  expect run(keys, App(1), each((80, 24), (20, 5))).has_quit()
}

test "q asks before it loses a game, and n goes back to the plan" {
  asking = screen_after("14cp24q")
  expect not run("14cp24q3x\rq", App(1)).has_quit()
  expect dialog_on(asking, quit_title) == ["Nothing is saved.", "y quit  n keep playing"]
  expect screen_after("14cp24q" + each("3", "3x", "3x\r", "3x\rq")) == asking

  plan = screen_after("14cp24q3x\rqn")
  expect plan == screen_after("14cp24")
  expect plan.contains("9 turns left") and figures(plan, "Would leave") == "3 6 7 8 8 5 0"
  expect run("14cp24q3x\rqnqy", App(1)).has_quit()
}

test "q asks in place of any dialog that's open" {
  expect screen_after("p1q").contains(quit_title) and screen_after("1q").contains(quit_title)

  keys = each("1?q", "1fq")
  expect screen_after(keys) == screen_after("1q")
  expect screen_after(keys + "\x1b") == screen_after("1")
}

test "the quitting dialog waits unanswered while the terminal is too small" {
  var playing = run("14q", App(1))
  playing.resize((60, 20))
  for key in ["", "y", "n", "\x1b"] {
    playing.press(key)
    expect playing.screen().contains("at least 80 by 24") and not playing.has_quit()
  }

  playing.resize((80, 24))
  expect playing.screen().contains(quit_title)
  playing.press("n")
  expect playing.screen() == screen_after("14")
}

test "whatever keys are pressed, a game or a plan is only lost by y when I'm asked" (
  number: MirrorNumber,
  choices: List<u8>,
) {
  var app = App(number)
  keys = "1234567cfyn?rpxq\r\x7f\x1b"
  for pressed in pick_keys(keys, choices.first_items(30)).chars {
    app = run("{pressed}", app).app
    is_asking = run("", app).screen().contains(quit_title)
    would_lose = not app.game.is_finished and app.game.played.size + app.penciled.size > 0
    exits = keys.char_list().map(key => "{key}").filter(key => run(key, app).has_quit()).join("")
    expect exits == if is_asking { "y" } else if would_lose { "" } else { "q" }
    expect run("q", app).screen().contains(quit_title) == would_lose

    // A terminal that's too small couldn't show the question.
    expect run("q", app, (79, 24)).has_quit() and not run("y", app, (79, 24)).has_quit()
  }
}

test "being asked about quitting is free, whatever keys are pressed before I back out" (
  number: MirrorNumber,
  played: MoveKeys,
  wanted: MoveKeys,
  choices: List<u8>,
) {
  fumbles = pick_keys("1234567cpx\x7f\x08\rfr?q", choices.first_items(20))
  on_paper = "{keys_for(played)}p{keys_for(wanted)}1"
  for setup in [on_paper, on_paper + "p"] {
    before = run(setup, App(number)).app
    for back in ["n", "\x1b"] {
      expect not run("q{fumbles}{back}", before).has_quit()
      after = run("q{fumbles}{back}", before).app

      // Playing on to the end shows the true shape, and the luck.
      for rest in ["", "p", "\x1b" + "7".repeat(12)] {
        expect run(rest, after).screen() == run(rest, before).screen()
      }
    }
  }
}
