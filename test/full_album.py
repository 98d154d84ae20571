#!/usr/bin/env python3
# Takes the largest album, with the longest titles and names, through the built server: it's filled,
# handed from one painter to another, approved, reordered, approved again and released.
from built_server import approve_the_rest, call, contents_of, running_server

PAINTINGS = 300


def publish():
    name, other_name = {"english": "m" * 100, "persian": "م" * 100}, {"english": "r" * 100, "persian": "ر" * 100}
    me = call("account/me")
    call("account/rename", change={"was": me["name"], "now": name})
    call("people/invite", name=other_name, email="reza@example.com")
    painter = next(person["id"] for person in call("people/list") if person["is_invited"])
    title = {"english": "e" * 100, "persian": "پ" * 100}
    album = call("albums/begin", title=title)
    details = {"title": title, "painter_id": painter, "span": "one_page"}
    ids = [call("paintings/add", album_id=album, warned=[], details=details) for _ in range(PAINTINGS)]
    for painting in ids:
        change = {"was": details, "now": {**details, "painter_id": me["id"]}}
        call("paintings/update", album_id=album, painting_id=painting, warned=[], change=change)
    newest = call("history/list", album_id=album, before=None)["entries"][0]
    assert (newest["actor"], newest["handover"]) == (name, {"from": other_name, "to": name})
    assert approve_the_rest(album) == PAINTINGS

    # Swapping the second and third paintings gives four of them new neighbors.
    order = [ids[0], ids[2], ids[1]] + ids[3:]
    warned = [{"painting_id": painting, "revision": 1} for painting in ids[:4]]
    call("paintings/reorder", album_id=album, seen=ids, order=order, warned=warned)
    assert approve_the_rest(album) == 4

    # A call that names no binding means loose leaves.
    seen = contents_of(album)
    del seen["binding"]
    call("albums/release", seen=seen)
    assert call("albums/plan", id=album)["released_at"]


with running_server():
    publish()
