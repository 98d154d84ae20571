#!/usr/bin/env python3
# Takes the largest album, with the longest titles, through the built server: it's filled, approved,
# reordered, approved again and released.
from built_server import call, running_server

PAINTINGS = 300


def approve_the_rest(album):
    standings = call("albums/plan", id=album)["standings"]
    rest = [standing for standing in standings if standing["status"] != "approved"]
    for standing in rest:
        call("answers/approve", album_id=album, seen=standing)
    return len(rest)


def publish():
    painter = call("account/me")["id"]
    title = {"english": "e" * 100, "persian": "پ" * 100}
    album = call("albums/begin", title=title)
    details = {"title": title, "painter_id": painter, "span": "one_page"}
    ids = [call("paintings/add", album_id=album, warned=[], details=details) for _ in range(PAINTINGS)]
    assert approve_the_rest(album) == PAINTINGS

    # Swapping the second and third paintings gives four of them new neighbors.
    order = [ids[0], ids[2], ids[1]] + ids[3:]
    call("paintings/reorder", album_id=album, seen=ids, order=order, warned=ids[:4])
    assert approve_the_rest(album) == 4

    plan = call("albums/plan", id=album)
    call("albums/release", seen={part: plan[part] for part in ["id", "title", "paintings", "painters"]})
    assert call("albums/plan", id=album)["released_at"]


with running_server():
    publish()
