#!/usr/bin/env python3
# Measures where each character of a title or a name is drawn, on the built page, in both languages.
# A scene can't do this, since it only measures whole elements.
from built_server import URL, add, approve_the_rest, call, contents_of, running_server, signed_in_tab
from drawn_text import drawn_blocks, leftward, visible


def rename(name):
    call("account/rename", change={"was": call("account/me")["name"], "now": name})


def visit(tab, path, language):
    tab.visit(f"{URL}{path}?lang={language}")
    tab.wait_until(f"document.documentElement?.lang == '{language}'")


def wait_for(tab, selector):
    tab.wait_until(f"!!document.querySelector('{selector}')")


def check_drawn(tab, text, expected, selector="body"):
    blocks = drawn_blocks(tab, [text], selector)
    assert blocks and all(visible(expected) in block for block in blocks), (tab.run("location.href"), text, blocks)


def check_page_list(tab):
    rename({"english": "Reza", "persian": "رضا"})
    album = call("albums/begin", title={"english": "Garden"})
    add(album, {"english": "40 Columns", "persian": "۴۰ ستون"})
    add(album, {"english": "7 Beauties", "persian": "۷ پیکر"}, "two_pages")
    for language in ["en", "fa"]:
        visit(tab, f"/albums/{album}/pages", language)
        wait_for(tab, "tbody td")
        check_drawn(tab, "40 Columns", "40 Columns")
        check_drawn(tab, "7 Beauties", "7 Beauties")
        check_drawn(tab, "۴۰ ستون", leftward("ستون") + "۴۰")
        check_drawn(tab, "۷ پیکر", leftward("پیکر") + "۷")


def check_english_titles_in_persian(tab):
    album, titles = call("albums/begin", title={"english": "Garden"}), ["Who Is It?", "12 Imams"]
    for title in ["Lion"] + titles:
        add(album, {"english": title})
    approve_the_rest(album)
    for screen in ["approvals", "pages", "history", "paintings"]:
        visit(tab, f"/albums/{album}/{screen}", "fa")
        for title in titles:
            check_drawn(tab, title, title)

    tab.click('[aria-label="برداشتن Lion"]')
    wait_for(tab, "dialog[open]")
    for title in titles:
        check_drawn(tab, title, title, "dialog")

    rename({"english": "Sadiq\u202e", "persian": ""})
    lion = call("albums/plan", id=album)["standings"][0]
    call("answers/request_change", album_id=album, seen=lion, text="Move it.")
    visit(tab, f"/albums/{album}/history", "en")
    check_drawn(tab, "asked for a change", "Sadiq asked for a change to “Lion”.")


# These are pairs of a title and a name. Each has its text, and how it has to be drawn from the left to the right.
ORDINARY = {
    "en": [("Tulip", "Tulip"), ("Farrukh", "Farrukh")],
    "fa": [("سنبل", leftward("سنبل")), ("فرخ", leftward("فرخ"))],
}

AWKWARD = [
    [("40 Columns?", "40 Columns?"), ("۷ پیکر Jr 2!", "!Jr 2" + leftward("پیکر") + "۷")],
    [
        ("\u200e۴۰ ستون\u2067 A", "A" + leftward("ستون") + "۴۰"),
        ("\u200f\u202e12, 13 Mir\u2029 B.\u2069\u202e", "12, 13 Mir B."),
    ],
]


def type_in(tab, selector, text):
    select = "function () { this.focus(); this.select() }"
    tab.send("Runtime.callFunctionOn", functionDeclaration=select, objectId=tab.control(selector))
    tab.send("Input.insertText", text=text)


def any_answer(album):
    standings = call("albums/plan", id=album)["standings"]
    return [{"painting_id": it["placement"]["work"]["id"], "revision": it["revision"]} for it in standings]


def update(album, at, **changes):
    painting = call("albums/plan", id=album)["paintings"][at]
    work = painting["work"]
    was = {"title": work["title"], "painter_id": work["painter_id"], "span": painting["span"]}
    change = {"was": was, "now": {**was, **changes}}
    call("paintings/update", album_id=album, painting_id=work["id"], warned=any_answer(album), change=change)


def remove(album, at):
    painting = call("albums/plan", id=album)["paintings"][at]
    call("paintings/remove", album_id=album, seen=painting, warned=any_answer(album))


# These three bring up each screen, dialog and notice that has a title or a name, and yield what to
# call it. The album ends up with a pair, and then a two-page painting.
def tour_screens(tab, language, album, words):
    call("albums/set_binding", id=album, seen="loose", binding="up_to_2")
    first, *_ = [add(album, words, span) for span in ["one_page"] * 3 + ["two_pages"]]
    muin = next(person["id"] for person in call("people/list") if person["is_invited"])
    for painter in [muin, call("account/me")["id"]]:
        update(album, 0, painter_id=painter)
    approve_the_rest(album)
    remove(album, 1)

    screens = ["", "paintings", "approvals", f"openings/{first}", "pages", "sheets", "history"]
    for path in ["/", "/people", "/account"] + [f"/albums/{album}/{it}".rstrip("/") for it in screens]:
        visit(tab, path, language)
        tab.control("header button")
        yield path.replace(album, "").replace(first, "")


def tour_dialogs(tab, language, album):
    approve_the_rest(album)
    for screen, button in [
        ("approvals", ".own button:not(.primary, .ghost)"),
        ("approvals", ".state > .primary"),
        ("paintings", ".painting-row > button:last-of-type"),
    ]:
        visit(tab, f"/albums/{album}/{screen}", language)
        tab.click(button)
        wait_for(tab, "dialog[open]")
        yield button


def tour_notices(tab, language, album, title, name):
    update(album, 0, title={"english": "Fox"})
    visit(tab, f"/albums/{album}/paintings", language)
    tab.click(".painting-row > button:nth-last-of-type(2)")
    type_in(tab, "dialog input:not([lang])", name)
    type_in(tab, "dialog input[lang]", title)
    update(album, 0, title={"english": title, "persian": name})
    tab.wait_until("!document.querySelector('.order').textContent.includes('Fox')")
    tab.click("dialog button.primary")
    tab.wait_until("document.querySelectorAll('dialog button').length == 6")
    yield "another master's edit"

    remove(album, 0)
    tab.wait_until("/You had typed|نوشته بودید/.test(document.body.textContent)")
    yield "typing that was lost"
    tab.run("[...document.querySelectorAll('button')].find(it => /Dismiss|بستن/.test(it.textContent)).click()")


def tour(tab, language, title, name):
    rename({"english": name, "persian": name})
    words = {"english": title, "persian": title}
    album = call("albums/begin", title=words)
    yield from tour_screens(tab, language, album, words)
    yield from tour_dialogs(tab, language, album)
    yield from tour_notices(tab, language, album, title, name)
    call("albums/delete", seen=contents_of(album))


# How each block with the title or the name is drawn, with a sign for each one that's drawn rightly.
def outlines(tab, language, title, name):
    found = {}
    for place in tour(tab, language, title[0], name[0]):
        blocks = drawn_blocks(tab, [title[0], name[0]])
        assert blocks, (language, place)
        found[place] = [it.replace(visible(title[1]), "■").replace(visible(name[1]), "●") for it in blocks]
    return found


# If each is whole, and changes nothing around it, then the outlines are those of ordinary words.
def check_everywhere(tab):
    call("people/invite", name={"english": "Muin", "persian": "معین"}, email="muin@example.com")
    for language, ordinary in ORDINARY.items():
        expected = outlines(tab, language, *ordinary)
        for awkward in AWKWARD:
            for place, found in outlines(tab, language, *awkward).items():
                wrong = [pair for pair in zip(found, expected[place], strict=True) if pair[0] != pair[1]]
                assert not wrong, (language, awkward, place, wrong)


def check_fields(tab):
    visit(tab, "/people", "en")
    for field, if_empty in [("input:not([lang], [type])", "ltr"), ("input[lang]", "rtl")]:
        for text, direction in [("۴۰ ستون", "rtl"), ("\u200f40 Columns", "ltr"), ("40", if_empty)]:
            type_in(tab, field, text)
            tab.wait_until(f"document.querySelector('{field}').matches(':dir({direction})')")


# The window is tall enough that the page list has all of its rows.
with running_server(), signed_in_tab(1280, 2000) as tab:
    check_everywhere(tab)
    check_page_list(tab)
    check_english_titles_in_persian(tab)
    check_fields(tab)
