#!/usr/bin/env python3
"""Plays the built page, and crashes Chromium's graphics process under it, which no page test can."""
import base64
import hashlib
import os
import pathlib
import sys
import tempfile
import time

sys.dont_write_bytecode = True
from support import chromium

player = (pathlib.Path(__file__).parent / "support/player.js").read_text()


def look(tab):
    """All the page's words, and a digest of every pixel of each of its canvases."""
    pictures = tab.run("frames(3).then(() => findAll('canvas').map(it => it.toDataURL()))")
    files = [base64.b64decode(it.split(",")[1]) for it in pictures]
    return tab.run("document.body.innerText"), [digest(it) for it in files]


def digest(picture):
    return hashlib.sha256(picture).hexdigest()[:8]


def crash_graphics(tab):
    tab.run("""window.restored = Promise.all(findAll('canvas').map(canvas =>
                 new Promise(done => canvas.addEventListener('contextrestored', done)))); 0""")
    tab.send("Browser.crashGpuProcess")


def expect_to_survive_reset(tab, screen):
    before = look(tab)
    crash_graphics(tab)
    tab.run("restored")
    after = look(tab)
    assert after == before, f"a reset changed {screen} from {before[1]} to {after[1]}"


def save_photograph(tab):
    with tempfile.TemporaryDirectory() as folder:
        tab.send("Browser.setDownloadBehavior", behavior="allow", downloadPath=folder)
        tab.run("choose('Save the photograph')")
        file, end = pathlib.Path(folder, "sheepdog-at-the-wedding.png"), time.time() + 30
        while os.listdir(folder) != [file.name]:
            assert time.time() < end, "nothing was saved"
            time.sleep(0.05)
        return digest(file.read_bytes())


def win(tab, degrees, liters):
    tab.resize(600, 300, 1)
    tab.run(f"frames(3).then(() => holdAndTip({degrees}, {liters})).then(waitForPhotograph)")
    assert tab.run("find('dialog h2').textContent") == "Speech over."


def check_first_speech(tab):
    tab.resize(1280, 800, 2)
    tab.run("until(() => button('Slip the leash'))")
    expect_to_survive_reset(tab, "the welcome")
    tab.run("choose('Slip the leash').then(() => wait(2))")
    expect_to_survive_reset(tab, "a speech")
    tab.run("choose('Pause')")
    expect_to_survive_reset(tab, "a paused speech")
    tab.run("choose('Carry on').then(() => pointAt(640 - 81.6 * 2, 502)).then(() => wait(1.5))")
    assert abs(tab.run("gauge('dog')[0]") + 2) < 0.05
    figures = tab.run("findAll('#progress, #pooled').map(it => it.textContent)")
    assert figures == ["Speech 1 of 5 · 67 s left", "59 L"], figures
    tab.run("choose('Pause').then(() => choose('Restart this speech'))")


def check_photograph(tab):
    win(tab, -70, 210)
    saved = save_photograph(tab)
    assert saved == look(tab)[1][1], "the file isn't the picture that's shown"
    expect_to_survive_reset(tab, "a photograph")
    assert save_photograph(tab) == saved

    # Chromium takes a moment to notice a crash, and half a second more to restore its canvases.
    for seconds in [0, 0.1, 0.4]:
        crash_graphics(tab)
        time.sleep(seconds)
        assert save_photograph(tab) == saved, f"a save {seconds} s after a crash is different"
        tab.run("restored")

    # This brings the same photograph back on a new canvas, while the graphics are still down.
    before = look(tab)
    tab.run("choose('Try for more').then(() => choose('Pause'))")
    crash_graphics(tab)
    tab.run("choose('Keep my best try').then(() => restored)")
    assert save_photograph(tab) == saved and look(tab) == before


def check_album(tab):
    for degrees, liters in [(52, 220), (-38, 230), (29, 240), (-22, 250)]:
        tab.run("choose('Next speech')")
        if degrees == 52:
            expect_to_survive_reset(tab, "a briefing")
        tab.run("choose('Pray silence')")
        win(tab, degrees, liters)
    tab.run("choose('Open the album')")
    assert len(set(look(tab)[1])) == 6
    expect_to_survive_reset(tab, "the album")


if chromium.program is None:
    pathlib.Path(os.environ["SKIP_FILE"]).write_text("Chromium isn't installed")
else:
    with chromium.open_site(os.environ["SITE"], player) as tab:
        check_first_speech(tab)
        check_photograph(tab)
        check_album(tab)
