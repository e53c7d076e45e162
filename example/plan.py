# Prints the example's floor plan, as a PPM picture.
import sys

WIDTH, HEIGHT = 960, 600
PAPER, FLOOR, CORRIDOR, WALL = b"\xff\xff\xff", b"\xec\xea\xe4", b"\xf8\xf7\xf3", b"\x70\x74\x7a"
ROOMS = [
    (40, 40, 200, 560), (200, 40, 440, 230), (440, 40, 680, 230), (680, 40, 920, 230),
    (200, 370, 520, 560), (520, 370, 920, 560),
]
DOORWAYS = [(40, 300), (200, 300), (320, 230), (560, 230), (800, 230), (360, 370), (700, 370), (920, 300)]

pixels = bytearray(PAPER * WIDTH * HEIGHT)


def fill(left, top, right, bottom, color):
    for y in range(top, bottom):
        pixels[(y * WIDTH + left) * 3:(y * WIDTH + right) * 3] = color * (right - left)


def room(left, top, right, bottom, color):
    fill(left - 3, top - 3, right + 3, bottom + 3, WALL)
    fill(left + 3, top + 3, right - 3, bottom - 3, color)


room(40, 40, 920, 560, CORRIDOR)
for box in ROOMS:
    room(*box, FLOOR)
for x, y in DOORWAYS:
    if y == 300:
        fill(x - 3, y - 14, x + 3, y + 14, CORRIDOR)
    else:
        fill(x - 14, y - 3, x + 14, y + 3, CORRIDOR)

sys.stdout.buffer.write(b"P6\n%d %d\n255\n" % (WIDTH, HEIGHT) + pixels)
