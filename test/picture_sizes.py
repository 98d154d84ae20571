#!/usr/bin/env python3
# Uploads a large picture and a small one through the built page, and measures what the server then
# sends. A scene can't do this, since it doesn't load uploads.
import pathlib
import struct
import tempfile
import zlib

from built_server import URL, add, call, running_server, signed_in_tab


def black_png(width, height):
    def chunk(kind, data):
        return struct.pack(">I", len(data)) + kind + data + struct.pack(">I", zlib.crc32(kind + data))

    header = struct.pack(">IIBBBBB", width, height, 8, 0, 0, 0, 0)  # one byte of gray for each pixel
    rows = zlib.compress(bytes((1 + width) * height))
    return b"\x89PNG\r\n\x1a\n" + chunk(b"IHDR", header) + chunk(b"IDAT", rows) + chunk(b"IEND", b"")


def saved_size(tab, folder, width, height):
    picture = "document.querySelector('.art img')"
    earlier = tab.run(f"{picture}?.src")
    file = pathlib.Path(folder, f"{width}.png")
    file.write_bytes(black_png(width, height))
    tab.choose_file(str(file))
    tab.wait_until(f"{picture}?.complete && {picture}.naturalWidth > 0 && {picture}.src != '{earlier}'")
    return tab.run(f"[{picture}.naturalWidth, {picture}.naturalHeight]")


with running_server(), signed_in_tab(1280, 900) as tab, tempfile.TemporaryDirectory() as folder:
    album = call("albums/begin", title={"english": "Garden"})
    opening = f"{URL}/albums/{album}/openings/" + add(album, {"english": "Rose"})
    tab.visit(opening)
    assert saved_size(tab, folder, 3000, 1500) == [2000, 1000]
    assert saved_size(tab, folder, 300, 150) == [300, 150]

    # Without a reload, the removal may be stopped once (README.md, Known limits).
    tab.visit(URL)
    tab.visit(opening)
    tab.click(".picture-controls > button:last-of-type")
    tab.wait_until("!document.querySelector('.art img')")

    tab.visit(f"{URL}/albums/{album}/history")
    deeds = tab.run("[...document.querySelectorAll('.deed')].map(it => it.textContent)")
    assert deeds[:4] == ["The master changed the picture of “Rose”."] * 3 + ["The master added “Rose”."], deeds
