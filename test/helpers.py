"""What the scripts share."""
import os
import struct
import subprocess
import zlib


def unmask(*arguments):
    command = [os.environ["PROGRAM"], *arguments]
    return subprocess.run(command, check=True, stdout=subprocess.PIPE, text=True).stdout


def read_rows(path):
    with open(path, "rb") as file:
        data = file.read()
    assert data[:8] == b"\x89PNG\r\n\x1a\n"
    at, chunks = 8, {}
    while at < len(data):
        size, kind = struct.unpack_from(">I4s", data, at)
        end = at + 8 + size
        assert struct.pack(">I", zlib.crc32(data[at + 4:end])) == data[end:end + 4]
        chunks.setdefault(kind, []).append(data[at + 8:end])
        at = end + 4
    width, height = struct.unpack_from(">II", chunks[b"IHDR"][0])
    pixels, stride = zlib.decompress(b"".join(chunks[b"IDAT"])), 1 + 3 * width
    assert len(pixels) == height * stride and not any(pixels[::stride])
    return [pixels[y * stride + 1:(y + 1) * stride] for y in range(height)]
