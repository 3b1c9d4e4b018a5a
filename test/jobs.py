"""Makes up catalogs and networks, including ones that are known to have a plan."""
import math
import random

from model import add_up, area, height, is_within_fan, label, look_up, loss, open_setting, required_flows

FINE_DAMPER = [0.3, 1, 2.2, 4, 7, 11, 17, 26, 40, 60]
COARSE_DAMPER = [0.2, 0.52, 1.5, 4.5, 11, 29, 108]
DIAMETERS = [100, 125, 160, 200, 250, 315, 400, 500, 630, 800, 1000, 1250, 1600, 2000, 2500, 4000, 8000]
RECTANGLES = [(200, 100), (300, 100), (250, 150), (400, 200), (600, 200), (800, 250)]
FULL_STOCK = [
    (w, h) for w in [*range(150, 501, 50), 600, 700, 800, 900, 1000, 1200, 1400, 1600]
    for h in [*range(100, 501, 50), 600, 700, 800, 1000] if h <= w
]


def make_catalog(damper, rectangles=RECTANGLES):
    sizes = [{"diameter": d} for d in DIAMETERS] + [{"width": w, "height": h} for w, h in rectangles]
    for size in sizes:
        def table(factor):
            return [[v * area(size) / 1000, factor * 0.6 * v * v] for v in (0, 1, 2, 3, 4, 6, 9)]

        size["friction"] = table(20 / math.sqrt(area(size)))
        size["bends"] = {"elbow": table(0.3), "outlet": table(3.4)}
        size["damper"] = {str(index): table(factor) for index, factor in enumerate(damper)}
    return sizes


def make_tree(rng, rooms, corridor):
    """Splits the rooms among trunks, down to corridors with a room at each junction."""
    sections, waiting = [], [("fan", rooms)]
    while waiting:
        source, count = waiting.pop()
        name = f"s{len(sections)}"
        section = {"name": name, "from": source, "length": rng.randint(2, 8), "bends": ["elbow"] * rng.randint(0, 2)}
        if count == 1:
            section["bends"].append("outlet")
            section.update(room=f"Room {name}", airflow=rng.randint(15, 120), max_speed=4, depth=250, damper=True)
        else:
            section.update(max_speed=6, depth=10000, damper=rng.random() < 0.1)
            share = 1 if count <= corridor else rng.randint(count // 4, count // 2)
            waiting += [(name, count - share), (name, share)]
        sections.append(section)
    return sections


def try_to_plant(rng, rooms, corridor, tolerance, catalog, tighten, redraw):
    """Picks sizes, settings and flows first, and then the rooms' duct lengths that balance them."""
    sections = make_tree(rng, rooms, corridor)
    required = required_flows(sections)
    lean = rng.uniform(-0.4, 0.4)
    flows = add_up(sections, {
        s["name"]: s["airflow"] * (1 + tolerance / 100 * (lean + rng.uniform(-0.5, 0.5)))
        for s in sections if "room" in s
    })

    sizes, lost = {}, {"fan": 0}
    for section in sections:
        name = section["name"]
        least_area = max(required[name], flows[name]) * 1000 / section["max_speed"]
        fitting = sorted((s for s in catalog if area(s) >= least_area and height(s) <= section["depth"]), key=area)
        sizes[name] = rng.choice(fitting[:2])
    if redraw:
        redraw(sections, sizes)
    for section in sections:
        name = section["name"]
        lost[name] = lost[section["from"]] + loss(section, sizes[name], open_setting(section), flows[name])

    pressure = max(lost.values()) * rng.uniform(1.15, 1.5)
    for section in (s for s in sections if "room" in s):
        size, flow = sizes[section["name"]], flows[section["name"]]
        section["length"] = 0
        spares = (pressure - lost[section["from"]] - loss(section, size, each, flow) for each in size["damper"])
        section["length"] = min(spare for spare in spares if spare >= 0) / look_up(size["friction"], flow)

    fan = [[flows["fan"] * x, pressure * y] for x, y in [(0, 1.4), (0.8, 1.16), (1.2, 0.84), (1.6, 0)]]
    network = {"fan": fan, "tolerance_percent": tolerance, "sections": sections}
    if tighten:
        tighten(network, sizes, flows)
    return network if is_within_fan(network, sizes) else None


def plant(seed, rooms, corridor, tolerance, catalog, tighten=None, redraw=None):
    """`tighten` may change the network's limits, given the known plan's sizes and flows.

    `redraw` may change those sizes before they're balanced, and have the sections ask for what they keep.
    """
    rng = random.Random(seed)
    while not (network := try_to_plant(rng, rooms, corridor, tolerance, catalog, tighten, redraw)):
        pass
    return network


def fix(network, sizes, settings=None):
    for section in network["sections"]:
        section["size"] = label(sizes[section["name"]])
        if settings and section["damper"]:
            section["setting"] = settings[section["name"]]


def flood_a_room(network):
    """Leaves nothing to hold the first room's air back, and returns its section."""
    room = next(s for s in network["sections"] if "room" in s)
    room.update(length=0.5, bends=[], damper=False)
    return room
