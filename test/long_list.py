#!/usr/bin/env -S python3 -B
"""Times each way to change a long work list, at 1,000 modules. README.md gives what it prints."""
import random
import time

from chromium import open_tab

too_slow = []


def seconds_for(action):
    start = time.monotonic()
    action()
    return time.monotonic() - start


def press(tab, key, code, text=""):
    tab.send("Input.dispatchKeyEvent", type="keyDown", key=key, code=code, text=text)
    tab.send("Input.dispatchKeyEvent", type="keyUp", key=key, code=code)
    tab.wait_for_drawing()


def seconds_to_move(tab):
    """Moves the first step down by the keys, and times its drop."""
    saved = tab.run("() => localStorage.tangle")
    tab.run("() => document.querySelector('.work li button').focus()")
    press(tab, " ", "Space", text=" ")
    press(tab, "ArrowDown", "ArrowDown")
    seconds = seconds_for(lambda: press(tab, " ", "Space", text=" "))
    assert tab.run("() => localStorage.tangle") != saved, "no step was moved"
    return seconds


def time_changes(tab, title, links, add_steps):
    tab.start_afresh()
    paste = seconds_for(lambda: tab.paste("\n".join(f"{a} -> {b} {n}" for a, b, n in links)))
    times = {
        "add": seconds_for(add_steps),
        "remove": seconds_for(lambda: tab.click("[aria-label='Remove step 1']")),
        "undo": seconds_for(lambda: tab.click("[aria-label=Undo]")),
        "move": seconds_to_move(tab),
        "reload": seconds_for(tab.load),
    }
    count = tab.run("() => document.querySelectorAll('.step').length")
    assert count >= 500, f"{title} has only {count} steps"
    listed = ", ".join(f"{change} {seconds:.1f}" for change, seconds in times.items())
    print(f"{title}, with {count} steps: paste {paste:.1f}, {listed}")

    # A paste has no steps to measure, so it shows whether this machine is just slow or busy.
    limit = max(2, 3 * paste)
    too_slow.extend(f"{title}: {change}" for change, seconds in times.items() if seconds >= limit)


def ring_with_partners():
    for n in range(1, 501):
        own, partner = f"a/m{n}", f"b/m{n}"
        yield from [(own, partner, 1), (partner, own, 2), (own, f"a/m{n % 500 + 1}", 1)]


def name(module):
    return f"src/package_{module // 20}/module_{module % 20}"


def drawn(backward_share):
    """7,000 links in 50 folders, most of which go to an earlier module."""
    chance = random.Random(1)
    ends = {(module, chance.randrange(module)) for module in range(1, 1000)}
    while len(ends) < 7000:
        low, high = sorted(chance.sample(range(1000), 2))
        ends.add((low, high) if chance.random() < backward_share else (high, low))
    return [(name(a), name(b), 1 + (a + b) % 9) for a, b in sorted(ends)]


def save_steps(tab, steps):
    """Has the page hear that another tab saved these steps, which no one click would add."""
    tab.run("""steps => {
        const newValue = JSON.stringify({ ...JSON.parse(localStorage.tangle), steps })
        const storageArea = Object.assign(localStorage, { tangle: newValue })
        dispatchEvent(new StorageEvent("storage", { key: "tangle", newValue, storageArea }))
    }""", steps)
    tab.wait_for(".step")


with open_tab() as tab:
    time_changes(tab, "A ring", ring_with_partners(), lambda: tab.click(".cuts .small"))
    time_changes(tab, "Try all", drawn(0.1), lambda: tab.click(".untangle button"))
    cuts = [{"cut": [a, b]} for a, b, _ in drawn(0)[::7]]
    time_changes(tab, "Cuts with no knot", drawn(0), lambda: save_steps(tab, cuts))
    merges = [{"merge": [name(999 - at), name(at)]} for at in range(500)]
    time_changes(tab, "Merges", drawn(0.1), lambda: save_steps(tab, merges))

assert not too_slow, too_slow
