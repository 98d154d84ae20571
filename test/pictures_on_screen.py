#!/usr/bin/env python3
# Uploads a picture that's red on the left and blue on the right, through the built page, and reads
# the screen's pixels wherever it's drawn. A scene can't do this, since it doesn't load uploads.
import pathlib

from built_server import URL, add, approve_the_rest, call, running_server, signed_in_tab

PICTURE = str(pathlib.Path(__file__).resolve().parent.parent / "src/fixtures/red_and_blue.png")

# What each edition's frames show, from the screen's left to its right. A frame is looked at on both
# sides of its middle.
TWO_PAGES = ["red", "red", "blue", "blue"]
ONE_PAGE = ["red", "blue"]


def name_of(color):
    red, green, blue = color
    if red > 1.5 * max(green, blue):
        return "red"
    return "blue" if blue > 1.5 * max(red, green) else f"neither, but {color}"


# Waits for `count` boxes that match, with their pictures loaded, and goes by where they're drawn.
def colors_across(tab, selector, count):
    boxes = tab.wait_until(f"""(() => {{
        const found = [...document.querySelectorAll('{selector}')];
        const pictures = found.map(box => box.querySelector('img') ?? box);
        const isReady = found.length == {count} && pictures.every(it => it.complete && it.naturalWidth)
          && document.getAnimations().every(it => it.playState != 'running');
        return isReady && found.map(box => box.getBoundingClientRect().toJSON());
    }})()""")
    points = [
        (box["x"] + box["width"] * share, box["y"] + box["height"] / 2)
        for box in boxes
        for share in (0.3, 0.7)
    ]
    return [name_of(tab.color_at(x, y)) for x, y in sorted(points)]


def check(tab, span, binding, expected):
    album = call("albums/begin", title={"english": "Garden"})
    opening = "/openings/" + add(album, {"english": "Hunt"}, span)

    call("albums/set_binding", id=album, seen="loose", binding=binding)
    screens = ["", "/paintings", "/approvals"] + ([] if binding == "loose" else ["/sheets"]) + [opening]

    # The painting is approved, so the master has to confirm that its painter is asked again.
    approve_the_rest(album)
    tab.visit(f"{URL}/albums/{album}/paintings")
    tab.choose_file(PICTURE)
    tab.click(".confirm-buttons .primary")
    tab.wait_until("!!document.querySelector('.art img')")

    for language in ["en", "fa"]:
        for screen in screens:
            tab.visit(f"{URL}/albums/{album}{screen}?lang={language}")
            tab.wait_until(f"document.documentElement?.lang == '{language}'")
            for edition in ["english", "persian"]:
                shown = colors_across(tab, f".{edition} .frame", len(expected) // 2)
                assert shown == expected, (span, binding, language, screen, edition, shown)

        tab.click(".picture-controls button:first-child")
        shown = colors_across(tab, ".close-up img", 1)
        assert shown == ["red", "blue"], (span, language, "close up", shown)


# The window is tall enough that no screen scrolls.
with running_server(), signed_in_tab(1280, 2000) as tab:
    for binding in ["loose", "up_to_2"]:
        check(tab, "two_pages", binding, TWO_PAGES)
        check(tab, "one_page", binding, ONE_PAGE)
