#!/usr/bin/env python3
# Measures where each character of a title or a name is drawn, on the built page, in both languages.
# A scene can't do this, since it only measures whole elements.
import chromium
from built_server import URL, call, cookies, running_server
from drawn_text import drawn_blocks, leftward, visible


def rename(name):
    call("account/rename", change={"was": call("account/me")["name"], "now": name})


def add(album, title, span="one_page"):
    details = {"title": title, "painter_id": call("account/me")["id"], "span": span}
    return call("paintings/add", album_id=album, warned=[], details=details)


def approve_all(album):
    for standing in call("albums/plan", id=album)["standings"]:
        call("answers/approve", album_id=album, seen=standing)


def visit(tab, path, language):
    tab.visit(f"{URL}{path}?lang={language}")
    tab.wait_until(f"document.documentElement?.lang == '{language}'")


def wait_for(tab, selector):
    tab.wait_until(f"!!document.querySelector('{selector}')")


def check_drawn(tab, text, expected, selector="body"):
    blocks = drawn_blocks(tab, [text], selector)
    assert blocks and all(visible(expected) in block for block in blocks), (tab.run("location.href"), text, blocks)


def check_page_list(tab):
    rename({"english": "Reza", "persian": "رضا"})
    album = call("albums/begin", title={"english": "Garden"})
    add(album, {"english": "40 Columns", "persian": "۴۰ ستون"})
    add(album, {"english": "7 Beauties", "persian": "۷ پیکر"}, "two_pages")
    for language in ["en", "fa"]:
        visit(tab, f"/albums/{album}/pages", language)
        wait_for(tab, "tbody td")
        check_drawn(tab, "40 Columns", "40 Columns")
        check_drawn(tab, "7 Beauties", "7 Beauties")
        check_drawn(tab, "۴۰ ستون", leftward("ستون") + "۴۰")
        check_drawn(tab, "۷ پیکر", leftward("پیکر") + "۷")


def check_english_titles_in_persian(tab):
    album, titles = call("albums/begin", title={"english": "Garden"}), ["Who Is It?", "12 Imams"]
    for title in ["Lion"] + titles:
        add(album, {"english": title})
    approve_all(album)
    for screen in ["approvals", "pages", "history", "paintings"]:
        visit(tab, f"/albums/{album}/{screen}", "fa")
        for title in titles:
            check_drawn(tab, title, title)

    tab.click('[aria-label="برداشتن Lion"]')
    wait_for(tab, "dialog[open]")
    for title in titles:
        check_drawn(tab, title, title, "dialog")

    rename({"english": "Sadiq\u202e", "persian": ""})
    lion = call("albums/plan", id=album)["standings"][0]
    call("answers/request_change", album_id=album, seen=lion, text="Move it.")
    visit(tab, f"/albums/{album}/history", "en")
    check_drawn(tab, "asked for a change", "Sadiq asked for a change to “Lion”.")


# The window is tall enough that the page list has all of its rows.
with running_server(), chromium.open_tab(1280, 2000) as tab:
    for cookie in cookies:
        tab.send("Network.setCookie", name=cookie.name, value=cookie.value, url=URL)
    check_page_list(tab)
    check_english_titles_in_persian(tab)
