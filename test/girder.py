"""A mesh for the scripts: a girder of bricks, with a square section."""
import random

SIDE = 20
ROW, LAYER = SIDE + 1, (SIDE + 1) ** 2


def count_points(length):
    return LAYER * (length + 1)


def count_elements(length):
    return SIDE * SIDE * length


def coordinates(point):
    return b"%d.5 %d -%d.25" % (point // LAYER, point % LAYER // ROW, point % ROW)


def corners(element):
    x, rest = divmod(element, SIDE * SIDE)
    near = x * LAYER + rest // SIDE * ROW + rest % SIDE
    face = [near, near + 1, near + ROW + 1, near + ROW]
    return face + [point + LAYER for point in face]


def write_mesh(length, is_shuffled=True):
    """Writes girder.msh. Its plans are slower to make if its elements are shuffled."""
    points, order = count_points(length), list(range(count_elements(length)))
    if is_shuffled:
        random.Random(1).shuffle(order)
    with open("girder.msh", "wb") as file:
        file.write(b"$MeshFormat\n2.2 0 8\n$EndMeshFormat\n$Nodes\n%d\n" % points)
        file.writelines(b"%d %s\n" % (point, coordinates(point)) for point in range(points))
        file.write(b"$EndNodes\n$Elements\n%d\n" % len(order))
        file.writelines(b"%d 5 0 %d %d %d %d %d %d %d %d\n" % (e, *corners(e)) for e in order)
        file.write(b"$EndElements\n")
