"""Makes a test font from a real one, and records how HarfBuzz measures it. No test runs this.

    python3 make.py SOURCE OUTPUT.ttf|OUTPUT.otf "New Family Name"

It needs the system's FreeType and HarfBuzz libraries.
"""
import ctypes as c
import struct
import sys

CHARS = "".join(map(chr, range(32, 127))) + "\xa0£§ÄÉæçéöœ–—‘’“”…€"
P = c.c_void_p
harfbuzz, subsetter = c.CDLL("libharfbuzz.so.0"), c.CDLL("libharfbuzz-subset.so.0")


def hb(name, *arguments, result=P):
    function = getattr(subsetter if name.startswith("subset") else harfbuzz, "hb_" + name)
    function.restype = result
    value = function(*arguments)
    return P(value) if result is P else value


def face_of(data):
    return hb("face_create", hb("blob_create", data, len(data), 0, None, None), 0)


def unpacked(path):
    """The font's bytes. FreeType unpacks a WOFF2 file as it opens it."""
    freetype, library, face, size = c.CDLL("libfreetype.so.6"), P(), P(), c.c_ulong(0)
    freetype.FT_Init_FreeType(c.byref(library))
    assert freetype.FT_New_Face(library, path.encode(), c.c_long(0), c.byref(face)) == 0
    freetype.FT_Load_Sfnt_Table(face, c.c_ulong(0), c.c_long(0), None, c.byref(size))
    data = c.create_string_buffer(size.value)
    freetype.FT_Load_Sfnt_Table(face, c.c_ulong(0), c.c_long(0), data, c.byref(size))
    return data.raw


def subset(data):
    plan, size = hb("subset_input_create_or_fail"), c.c_uint()
    for char in CHARS:
        hb("set_add", hb("subset_input_unicode_set", plan), ord(char))
    blob = hb("face_reference_blob", hb("subset_or_fail", face_of(data), plan))
    return c.string_at(hb("blob_get_data", blob, c.byref(size)), size.value)


def tables_of(data):
    records = struct.iter_unpack(">4sIII", data[12 : 12 + 16 * data[5]])
    return {tag: data[at : at + size] for tag, _, at, size in records}


def file_of(tables):
    count = len(tables)
    power = count.bit_length() - 1
    flavor = b"OTTO" if b"CFF " in tables else b"\0\1\0\0"
    directory = flavor + struct.pack(">4H", count, 16 << power, power, 16 * count - (16 << power))
    contents = b""
    for tag, table in sorted(tables.items()):
        padded = table + bytes(-len(table) % 4)
        checksum = sum(word for word, in struct.iter_unpack(">I", padded)) % 2**32
        directory += struct.pack(">4sIII", tag, checksum, 12 + 16 * count + len(contents), len(table))
        contents += padded
    return directory + contents


def name_table(family):
    names = {1: family, 2: "Regular", 4: family, 6: family.replace(" ", "")}
    table, strings = struct.pack(">3H", 0, len(names), 6 + 12 * len(names)), b""
    for number, name in names.items():
        table += struct.pack(">6H", 3, 1, 0x409, number, 2 * len(name), len(strings))
        strings += name.encode("utf-16-be")
    return table + strings


def charstring(font, glyph):
    """One TrueType outline, redrawn in CFF's cubic curves."""
    code = bytearray(struct.pack(">Bh", 28, hb("font_get_glyph_h_advance", font, glyph, result=c.c_int)))
    pen = [0, 0]

    def draw(operator, *coordinates):
        for at, coordinate in enumerate(map(round, coordinates)):
            code.extend(struct.pack(">Bh", 28, coordinate - pen[at % 2]))
            pen[at % 2] = coordinate
        code.append(operator)

    functions, callbacks = hb("draw_funcs_create"), []
    for name, operator, count in [("move", 21, 2), ("line", 5, 2), ("cubic", 8, 6)]:
        signature = c.CFUNCTYPE(None, P, P, P, *[c.c_float] * count, P)
        callbacks.append(signature(lambda *given, operator=operator: draw(operator, *given[3:-1])))
        hb(f"draw_funcs_set_{name}_to_func", functions, callbacks[-1], None, None)
    hb("font_get_glyph_shape", font, glyph, functions, None)
    return bytes(code) + b"\x0e"


def cff_table(data, family):
    def index(items):
        ends = [1 + sum(map(len, items[:at])) for at in range(len(items) + 1)]
        return struct.pack(f">HB{len(ends)}I", len(items), 4, *ends) + b"".join(items)

    def front(charset_at, outlines_at, end):
        top = struct.pack(">BiBBiBBiBiB", 29, charset_at, 15, 29, outlines_at, 17, 29, 2, 29, end, 18)
        names = [b"g%d" % glyph for glyph in range(1, count)]
        return b"\1\0\4\4" + index([family.replace(" ", "").encode()]) + index([top]) + index(names) + bytes(2)

    face = face_of(data)
    assert hb("face_get_upem", face, result=c.c_int) == 1000
    count, font = hb("face_get_glyph_count", face, result=c.c_int), hb("font_create", face)
    charset = struct.pack(">BHH", 2, 391, count - 2)
    outlines = index([charstring(font, glyph) for glyph in range(count)])
    at = len(front(0, 0, 0))
    return front(at, at + 5, at + 5 + len(outlines)) + charset + outlines + b"\x8b\x15"


def measurements(data, chars=CHARS):
    """A line for each character: its code, its width, and then code:units for each pair it begins."""
    font, buffer = hb("font_create", face_of(data)), hb("buffer_create")
    off = b"".join(
        struct.pack("4I", int.from_bytes(tag, "big"), 0, 0, 2**32 - 1)
        for tag in [b"liga", b"clig", b"calt", b"ccmp"]
    )

    def width(text):
        hb("buffer_reset", buffer)
        hb("buffer_add_utf8", buffer, text.encode(), -1, 0, -1)
        hb("buffer_set_direction", buffer, 4)
        hb("buffer_set_script", buffer, int.from_bytes(b"Latn", "big"))
        hb("shape", font, buffer, off, len(off) // 16)
        places = hb("buffer_get_glyph_positions", buffer, None, result=c.POINTER(c.c_int))
        return sum(places[5 * at] for at in range(hb("buffer_get_length", buffer, result=c.c_int)))

    widths = {
        char: width(char)
        for char in chars
        if hb("font_get_nominal_glyph", font, ord(char), c.byref(c.c_uint()), result=c.c_int)
    }
    lines = []
    for left in widths:
        kerns = {right: width(left + right) - widths[left] - widths[right] for right in widths}
        pairs = "".join(f" {ord(right)}:{units}" for right, units in kerns.items() if units)
        lines.append(f"{ord(left)} {widths[left]}{pairs}\n")
    return "".join(lines)


if __name__ == "__main__":
    source, output, family = sys.argv[1:]
    small = subset(unpacked(source))
    tables = tables_of(small)
    tables[b"name"] = name_table(family)
    if output.endswith(".otf"):
        tables[b"CFF "] = cff_table(small, family)
        tables[b"maxp"] = b"\0\0\x50\0" + tables[b"maxp"][4:6]
        for tag in [b"glyf", b"loca", b"fpgm", b"prep", b"cvt ", b"gasp"]:
            tables.pop(tag, None)
    with open(output, "wb") as file:
        file.write(file_of(tables))
    with open(output + ".txt", "w") as file:
        file.write(measurements(file_of(tables)))
