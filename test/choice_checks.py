"""Checks the wrong choices that an instructor wrote, against the same harbor's lesson without them."""
import collections

import model
import quiz_checks

SPARES = ["Fl(2) 6s", "Iso 4s", "Fl(4) 12s", "Oc(2) 10s", "Fl 3s", "VQ(9) 10s", "LFl 10s"]


def check_written(harbor, questions, folder, plain):
    """Returns a count of the cases that it met."""
    def read(name):
        return [(each / name).read_text("utf-8") for each in (folder, plain)]

    originals = quiz_checks.read_questions(harbor, read("questions.txt")[1], read("answers.txt")[1])
    changed_lines, changed_options = [], []
    for question, original in zip(questions, originals, strict=True):
        check_filling(harbor, question, question.light.choices)
        check_filling(harbor, original, ())
        if question.options != original.options:
            assert question.light.choices, question
            changed_lines.append(["    ".join(each.options) for each in (question, original)])
            changed_options += differences(question.options, original.options)

    # The key is unchanged, so every answer keeps its letter.
    expected = {"answers.txt": [], "chart.svg": [], "questions.txt": changed_lines, "view.svg": changed_options}
    for name, changes in expected.items():
        found = differences(*(text.split("\n") for text in read(name)))
        for (line, old_line), (new, old) in zip(found, changes, strict=True):
            assert line == old_line.replace(old, new), (name, line)
    return collections.Counter(f"{len(question.light.choices)} written" for question in questions)


def differences(ours, theirs):
    return [(one, other) for one, other in zip(ours, theirs, strict=True) if one != other]


def check_filling(harbor, question, written):
    """The written choices come first. Each other is new to the eye, and is charted if one is left."""
    words = [option.split() for option in question.options if not question.answer.startswith(option)]
    wrong = [" ".join([notation] + period) for _, notation, _, *period in words]
    assert len(set(wrong)) == 3 and tuple(wrong[:len(written)]) == written, question
    for at in range(len(written), 3):
        def unlike(rhythms):
            offered = [question.light.rhythm] + wrong[:at]
            return [each for each in rhythms if not any(model.look_alike(each, other) for other in offered)]

        assert wrong[at] in (unlike(light.rhythm for light in harbor.lights) or unlike(SPARES)[:1]), question
