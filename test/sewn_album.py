#!/usr/bin/env python3
# Takes the thickest album, of 300 two-page paintings with the longest titles, through the built
# server and its page: it's sewn, rearranged in a draft, approved, released and downloaded.
import csv
import pathlib
import tempfile
import time

import chromium
from built_server import URL, add, approve_the_rest, call, contents_of, running_server, signed_in_tab

PAINTINGS = 300

# In seconds. A move takes about a fifth of one, so this leaves room for a slow and busy machine.
LONGEST_MOVE = 5


def title_of(number):
    return {"english": f"{number:03}".ljust(100, "e"), "persian": f"{number:03}".ljust(100, "پ")}


def sewn_album():
    album = call("albums/begin", title={"english": "Garden"})
    for number in range(1, PAINTINGS + 1):
        add(album, title_of(number), "two_pages")
    call("albums/set_binding", id=album, seen="loose", binding="up_to_4")
    return album


def text_of(selector):
    return f"document.querySelector('{selector}')?.textContent"


def move_the_first_down(tab, album):
    tab.visit(f"{URL}/albums/{album}/paintings")
    assert tab.run(text_of(".extent")) == "300 paintings · 1,200 pages · 598 blanks"
    assert tab.run(text_of(".binding")).endswith("· 300 gatherings")
    handle = tab.control('[aria-label^="Move 001"]')
    tab.send("Runtime.callFunctionOn", functionDeclaration="function () { this.focus() }", objectId=handle)
    tab.press(" ", "Space")
    tab.press("ArrowDown", "ArrowDown")
    dropped_at = time.monotonic()
    tab.press(" ", "Space")
    tab.wait_until(f"{text_of('.english .plate .title')}.startsWith('002')")
    assert time.monotonic() - dropped_at < LONGEST_MOVE
    tab.click(".draft-bar button:not(.primary)")
    tab.wait_until("!document.querySelector('.draft-bar')")


# The rows under the headings.
def download(tab, album, screen):
    with tempfile.TemporaryDirectory() as folder:
        tab.send("Page.setDownloadBehavior", behavior="allow", downloadPath=folder)
        tab.visit(f"{URL}/albums/{album}/{screen}")
        tab.click("main button.end")
        file, deadline = pathlib.Path(folder, f"released-{screen}.csv"), time.monotonic() + chromium.PATIENCE
        while list(file.parent.iterdir()) != [file] or not file.stat().st_size:
            assert time.monotonic() < deadline, f"{file.name} wasn't downloaded"
            time.sleep(0.05)
        return list(csv.reader(file.read_text(encoding="utf-8-sig").splitlines()))[1:]


# Each gathering is one sheet, with a painting across its inside.
def expected_sheets():
    for edition, painter in [("english", "The master"), ("persian", "استاد")]:
        for number in range(1, PAINTINGS + 1):
            first = [str(4 * number - 3), "Title page" if number == 1 else "Blank"]
            last = [str(4 * number), "Colophon" if number == PAINTINGS else "Blank"]
            second, third = str(4 * number - 2), str(4 * number - 1)
            outside, (left, right) = (
                (last + first, (second, third)) if edition == "english" else (first + last, (third, second))
            )
            sheet = [f"{edition.title()} edition", str(number), "1"]
            caption = f"{title_of(number)[edition]} · {painter}"
            yield sheet + ["Outside"] + outside
            yield sheet + ["Inside", left, f"Left half of {caption}", right, f"Right half of {caption}"]


with running_server(), signed_in_tab(1280, 900) as tab:
    album = sewn_album()
    move_the_first_down(tab, album)
    assert approve_the_rest(album) == PAINTINGS
    call("albums/release", seen=contents_of(album))
    assert [row[0] for row in download(tab, album, "pages")] == [str(page) for page in range(1, 1201)]
    assert download(tab, album, "sheets") == list(expected_sheets())
    assert tab.run("document.querySelectorAll('.spread').length") == 1200
