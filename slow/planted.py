#!/usr/bin/env python3
"""Plants one mistake at a time in a copy of the page, and expects a test to notice.

No claim covers what a view draws, so this is how to tell that its tests still have teeth. Run it
from the project's top. With words, it plants only the mistakes whose names have one of them.
"""
import shutil
import subprocess
import sys
import tempfile
from pathlib import Path

# Each has a name, a file in site/src, the right text, the wrong text, and the tests to run.
MISTAKES = [
    # These five are of the kinds that once got through.
    ("white keys out of place", "views/instrument.stet",
     "F64(column / 2) * 1.75", "F64(column / 2) * 1.5", "views/instrument"),
    ("the gauge fills on the wrong side", "views/lever.stet",
     "share = 50.0 *", "share = -50.0 *", "views/lever"),
    ("a drag carries over to the next pin", "views/lever.stet",
     "<Handle key={(bench.note, bench.side)} ", "<Handle ", "views/lever"),
    ("fast beats aren't spread out", "views/trace.stet",
     "{ 2 } else { 4 }", "{ 4 } else { 4 }", "views/trace"),
    ("the lamp follows the aim", "views/trace.stet",
     "@heard.glow(@frequencies)", "@wanted.glow(@aim_frequencies)", "views/trace"),

    ("a canceled drag keeps the lever", "views/lever.stet",
     "    on.pointercancel={let_go(event)}\n", "", "views/lever"),
    ("a finger has no slack", "views/lever.stet",
     "has_slack: event.touch or event.pen", "has_slack: false", "views/lever"),
    ("a fast scroll counts as a drag", "views/lever.stet",
     "max(finger_slack, (event.client_y - held.y).abs())", "finger_slack", "views/lever"),
    ("a second finger takes the lever", "views/lever.stet",
     " or (@drag is some(held) and held.pointer != event.id)", "", "views/lever"),
    ("any finger's lifting ends the drag", "views/lever.stet",
     "on.pointerup={let_go(event)}", "on.pointerup={@drag = none}", "views/lever"),
    ("the browser takes a sideways drag", "views/lever.css",
     " touch-action: pan-y;", "", "views/lever"),
    ("the foot is drawn with the head", "views/lever.stet",
     "F64(pin.foot - pin.found_at)", "F64(pin.pitch - pin.found_at)", "views/lever"),
    ("reduced motion is ignored at first", "views/trace.stet",
     "= Window.matches_media(reduced_motion)", "= false", "views/trace"),
    ("reduced motion is ignored later", "views/trace.stet",
     "sound.is_in_view, @wants_stillness", "sound.is_in_view", "views/trace"),
    ("the lever turns only middle pins", "bench.stet",
     "side) => it.work_pin(note, side,", "_) => it.work_pin(note, :middle,", "model"),
    ("a hard blow strikes only A3", "bench.stet",
     "note, _) => it.session.strike_hard(note)", "_, _) => it.session.strike_hard(:a3)", "model"),
    ("grading settles the pin first", "questions.stet",
     "  var next = copy seen\n",
     "  var next = copy seen\n  next.work_pin(seen.note, seen.side, :settle)\n", "model"),
    ("the test blow isn't heard", "questions.stet",
     "if saving.replace_sitting(seen, next) { bench.show_blow(before) }",
     "_ = (saving.replace_sitting(seen, next), before)", "sound"),
    ("G's question isn't heeded", "questions.stet",
     'accept: "Grade it") { give_grade', 'accept: "Grade it") or true { give_grade', "commands"),
    ("a new error is labeled as inherited", "views/job.stet",
     '"New here"', '"Inherited"', "views/job"),
    ("the table has a wrong heading", "views/ledger.stet",
     '"inherited", "Inherited"', '"inherited", "New here"', "views/debrief"),
    ("heirs' arrows are drawn as ancestors'", "views/circle.stet",
     "kinship(grade.note, followed)", "kinship(followed, grade.note)", "views/circle"),
    ("the story says that every heir canceled", "views/story.stet",
     "at {note_list(canceled)}", "at {note_list(heirs)}", "views/debrief"),
    ("a count goes by the first beat alone", "counting.stet",
     "time, playing.rates)", "time, playing.rates[..1])", "counting"),
    ("the wrong string is said to be muted", "views/job.stet",
     ':muted(note) => "{note.label}', ':muted(_) => "{bench.note.label}', "views/job"),
    ("the aim flows at half speed", "views/trace.stet",
     "@aim_frequencies, (now - last_frame) / 1000.0", "@aim_frequencies, (now - last_frame) / 2000.0", "views/trace"),
    ("a muted key picks the loud partial", "sound.stet", "playing.sounding", "playing.held", "sound"),
    ("a muted key picks the marked partial", "views/ladder.stet",
     "playing.sounding", "playing.held", "sound"),

    ("a unison's test is always of A3", "bench.stet",
     "note, _) => it.session.test_unison(note)", "_, _) => it.session.test_unison(:a3)", "model"),
    ("a unison's left string is shown twice", "views/unison_panel.stet",
     "outer={tested.right}", "outer={tested.left}", "views/unison_panel"),
    ("a unison's coach mutes the wrong string", "views/coach_after_grade.stet",
     "bench.note, side, true)", "bench.note, bench.side, true)", "views/coach_after_grade"),
    ("every key shows the unison in hand", "views/instrument.stet",
     "unisons.get(note)", "unisons.get(bench.note)", "views/instrument"),
    ("a unison is drawn against true pitch", "views/unisons.stet",
     "position(right, reach)", "position(tested.right.pitch, reach)", "views/unisons"),
    ("a close unison is counted as clean", "views/debrief.stet",
     "@tested.count(it => it.verdict() == :clean)", "@tested.count(it => it.verdict() != :off)",
     "views/unisons"),

    ("a third's figure keeps its sign", "rules/thirds.stet",
     "rate.abs().to_fixed(2)", "rate.to_fixed(2)", "views/thirds"),
    ("a third's figure is rounded down", "rules/thirds.stet",
     "rate.abs().to_fixed(2)", "(rate.abs() - 0.005).abs().to_fixed(2)", "rules/thirds"),
    ("a third's rate is shown as its aim", "views/thirds.stet",
     "rate_text(third.aim(),", "rate_text(third.rate else third.aim(),", "views/thirds"),
    ("a third's bar shows its aim", "views/thirds.stet",
     "F64(figure_of(rate).units)", "F64(figure_of(max(rate, third.aim())).units)", "views/thirds"),
    ("a third's button plays from F3", "views/thirds.stet",
     "lower={third.lower}", "lower={:f3}", "views/thirds"),

    ("a rest is judged by the whole count", "rules/stopwatch.stet",
     "gap.round() * F64(@beats())", "gap.round()", "rules/stopwatch"),
    ("a tap that's just in time is a rest", "rules/stopwatch.stet",
     "> rest_ratio *", ">= rest_ratio *", "rules/stopwatch"),
    ("Listen stops at the top of the bench", "screens.stet",
     'scroll_down_to("beats")', 'Window.scroll("html", 0, 0)', "views/listen_button"),
    ("a silent bench has an aim's lane", "views/trace.stet",
     "{ [0.0, rate] } else { [] }", "{ [0.0, rate] } else { [0.0] }", "views/trace"),
]


def stet(folder, *words):
    return subprocess.run(["stet", *words], cwd=folder, capture_output=True, text=True)


def outcome(folder, file, right, wrong, tests):
    path = Path(folder, "site/src", file)
    source = path.read_text()
    if source.count(right) != 1:
        return "STALE"
    path.write_text(source.replace(right, wrong))
    try:
        if stet(folder, "check").returncode != 0:
            return "STALE"
        run = stet(folder, "test", f"site/src/{tests}.tests")
        return "caught" if run.returncode != 0 and ": failed: " in run.stdout + run.stderr else "MISSED"
    finally:
        path.write_text(source)


def main():
    words = sys.argv[1:]
    chosen = [it for it in MISTAKES if not words or any(word in it[0] for word in words)]
    with tempfile.TemporaryDirectory() as folder:
        for name in subprocess.check_output(["git", "ls-files"], text=True).splitlines():
            Path(folder, name).parent.mkdir(parents=True, exist_ok=True)
            shutil.copy(name, Path(folder, name))

        # A test that fails anyway would seem to catch everything.
        for tests in sorted({it[4] for it in chosen}):
            if stet(folder, "test", f"site/src/{tests}.tests").returncode != 0:
                sys.exit(f"{tests}.tests fails with nothing planted")

        outcomes = []
        for name, *mistake in chosen:
            outcomes.append(outcome(folder, *mistake))
            print(f"{outcomes[-1]:7}{name}", flush=True)

    print(f"{outcomes.count('caught')} of {len(chosen)} caught.")
    if "STALE" in outcomes:
        print("A stale mistake no longer fits the code, or doesn't compile, so rewrite it.")
    return 0 if set(outcomes) == {"caught"} else 1


if __name__ == "__main__":
    sys.exit(main())
