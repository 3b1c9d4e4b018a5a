"""Makes up jobs that are known to have a plan, and judges what the program prints for them.

It shares nothing with the program, and finds the settled airflows by another method.
"""
import json
import math
import os
import random
import re
import subprocess

FINE_DAMPER = [0.3, 1, 2.2, 4, 7, 11, 17, 26, 40, 60]
COARSE_DAMPER = [0.2, 0.52, 1.5, 4.5, 11, 29, 108]
DIAMETERS = [100, 125, 160, 200, 250, 315, 400, 500, 630, 800, 1000, 1250, 1600, 2000, 2500, 4000, 8000]
RECTANGLES = [(200, 100), (300, 100), (250, 150), (400, 200), (600, 200), (800, 250)]
FULL_STOCK = [
    (w, h) for w in [*range(150, 501, 50), 600, 700, 800, 900, 1000, 1200, 1400, 1600]
    for h in [*range(100, 501, 50), 600, 700, 800, 1000] if h <= w
]


def area(size):
    return math.pi * size["diameter"] ** 2 / 4 if "diameter" in size else size["width"] * size["height"]


def height(size):
    return size.get("diameter") or size["height"]


def label(size):
    return f"{size['diameter']} round" if "diameter" in size else f"{size['width']}x{size['height']}"


def make_catalog(damper, rectangles=RECTANGLES):
    sizes = [{"diameter": d} for d in DIAMETERS] + [{"width": w, "height": h} for w, h in rectangles]
    for size in sizes:
        def table(factor):
            return [[v * area(size) / 1000, factor * 0.6 * v * v] for v in (0, 1, 2, 3, 4, 6, 9)]

        size["friction"] = table(20 / math.sqrt(area(size)))
        size["bends"] = {"elbow": table(0.3), "outlet": table(3.4)}
        size["damper"] = {str(index): table(factor) for index, factor in enumerate(damper)}
    return sizes


def look_up(table, flow):
    for (low, low_value), (high, high_value) in zip(table, table[1:]):
        if flow <= high:
            break
    return low_value + (high_value - low_value) * (flow - low) / (high - low)


def loss(section, size, setting, flow):
    tables = [size["bends"][bend] for bend in section["bends"]]
    if setting != "-":
        tables.append(size["damper"][setting])
    return look_up(size["friction"], flow) * section["length"] + sum(look_up(t, flow) for t in tables)


def open_setting(section):
    return "0" if section["damper"] else "-"


def add_up(sections, room_flows):
    flows = dict(room_flows)
    for section in reversed(sections):
        flows[section["from"]] = flows.get(section["from"], 0) + flows[section["name"]]
    return flows


def required_flows(sections):
    return add_up(sections, {s["name"]: s["airflow"] for s in sections if "room" in s})


def make_tree(rng, rooms, corridor):
    """Splits the rooms among trunks, down to corridors with a room at each junction."""
    sections, waiting = [], [("fan", rooms)]
    while waiting:
        source, count = waiting.pop()
        name = f"s{len(sections)}"
        section = {"name": name, "from": source, "length": rng.randint(2, 8), "bends": ["elbow"] * rng.randint(0, 2)}
        if count == 1:
            section["bends"].append("outlet")
            section.update(room=f"Room {name}", airflow=rng.randint(15, 120), max_speed=4, depth=250, damper=True)
        else:
            section.update(max_speed=6, depth=10000, damper=rng.random() < 0.1)
            share = 1 if count <= corridor else rng.randint(count // 4, count // 2)
            waiting += [(name, count - share), (name, share)]
        sections.append(section)
    return sections


def try_to_plant(rng, rooms, corridor, tolerance, catalog, tighten, redraw):
    """Picks sizes, settings and flows first, and then the rooms' duct lengths that balance them."""
    sections = make_tree(rng, rooms, corridor)
    required = required_flows(sections)
    lean = rng.uniform(-0.4, 0.4)
    flows = add_up(sections, {
        s["name"]: s["airflow"] * (1 + tolerance / 100 * (lean + rng.uniform(-0.5, 0.5)))
        for s in sections if "room" in s
    })

    sizes, lost = {}, {"fan": 0}
    for section in sections:
        name = section["name"]
        least_area = max(required[name], flows[name]) * 1000 / section["max_speed"]
        fitting = sorted((s for s in catalog if area(s) >= least_area and height(s) <= section["depth"]), key=area)
        sizes[name] = rng.choice(fitting[:2])
    if redraw:
        redraw(sections, sizes)
    for section in sections:
        name = section["name"]
        lost[name] = lost[section["from"]] + loss(section, sizes[name], open_setting(section), flows[name])

    pressure = max(lost.values()) * rng.uniform(1.15, 1.5)
    for section in (s for s in sections if "room" in s):
        size, flow = sizes[section["name"]], flows[section["name"]]
        section["length"] = 0
        spares = (pressure - lost[section["from"]] - loss(section, size, each, flow) for each in size["damper"])
        section["length"] = min(spare for spare in spares if spare >= 0) / look_up(size["friction"], flow)

    fan = [[flows["fan"] * x, pressure * y] for x, y in [(0, 1.4), (0.8, 1.16), (1.2, 0.84), (1.6, 0)]]
    network = {"fan": fan, "tolerance_percent": tolerance, "sections": sections}
    if tighten:
        tighten(network, sizes, flows)
    return network if is_within_fan(network, sizes) else None


def plant(seed, rooms, corridor, tolerance, catalog, tighten=None, redraw=None):
    """`tighten` may change the network's limits, given the known plan's sizes and flows.

    `redraw` may change those sizes before they're balanced, and have the sections ask for what they keep.
    """
    rng = random.Random(seed)
    while not (network := try_to_plant(rng, rooms, corridor, tolerance, catalog, tighten, redraw)):
        pass
    return network


def path_losses(network, sizes):
    required, lost = required_flows(network["sections"]), {"fan": 0}
    for section in network["sections"]:
        name = section["name"]
        lost[name] = lost[section["from"]] + loss(section, sizes[name], open_setting(section), required[name])
    return lost


def is_within_fan(network, sizes):
    provided = look_up(network["fan"], required_flows(network["sections"])["fan"])
    return max(path_losses(network, sizes).values()) <= provided


def settle(network, sizes, settings):
    """Treats the sections as resistors, and corrects their resistances until the flows hold still."""
    sections = network["sections"]
    flows = required_flows(sections)
    for _ in range(200):
        resistance, conductance = {}, {}
        for section in reversed(sections):
            name = section["name"]
            own = loss(section, sizes[name], settings[name], flows[name]) / flows[name]
            resistance[name] = own + (0 if "room" in section else 1 / conductance[name])
            conductance[section["from"]] = conductance.get(section["from"], 0) + 1 / resistance[name]

        low, high = 0, network["fan"][-1][0]
        for _ in range(60):
            middle = (low + high) / 2
            is_more = look_up(network["fan"], middle) * conductance["fan"] > middle
            low, high = (middle, high) if is_more else (low, middle)

        better = {"fan": low}
        for section in sections:
            source = section["from"]
            better[section["name"]] = better[source] / conductance[source] / resistance[section["name"]]
        if all(abs(better[name] / flow - 1) < 1e-8 for name, flow in flows.items()):
            return better
        flows = {name: (flow + better[name]) / 2 for name, flow in flows.items()}
    raise AssertionError("the flows didn't settle")


def run(network, catalog, seconds=None):
    for name, value in [("network.json", network), ("catalog.json", {"sizes": catalog})]:
        with open(name, "w") as file:
            json.dump(value, file)
    command = [os.environ["PROGRAM"], "network.json", "catalog.json"]
    return subprocess.run(command, capture_output=True, text=True, timeout=seconds)


def is_as_asked(section, size, setting, feeder):
    joint = section.get("joint", "any") if feeder else "any"
    return (
        section.get("size", label(size)) == label(size)
        and section.get("setting", setting) == setting
        and section.get("shape", "any") in ["any", "round" if "diameter" in size else "rectangular"]
        and (joint != "same" or size == feeder)
        and (joint != "reducing" or area(size) <= area(feeder))
    )


def fix(network, sizes, settings=None):
    for section in network["sections"]:
        section["size"] = label(sizes[section["name"]])
        if settings and section["damper"]:
            section["setting"] = settings[section["name"]]


def expect_sound_plan(network, catalog, seconds=None):
    """Returns the report, and each section's size and setting."""
    outcome = run(network, catalog, seconds)
    assert outcome.returncode == 0, (outcome.returncode, outcome.stdout, outcome.stderr)
    rows = [re.split(r"  +", line) for line in outcome.stdout.split("\n\n")[1].split("\n")[2:]]
    by_label = {label(size): size for size in catalog}
    sizes = {row[0]: by_label[row[1]] for row in rows}
    settings = {row[0]: row[2] for row in rows}
    flows = settle(network, sizes, settings)
    required = required_flows(network["sections"])

    assert len(rows) == len(network["sections"])
    assert all(abs(float(row[3]) - flows[row[0]]) < 0.06 for row in rows), "the airflows are misreported"
    assert is_within_fan(network, sizes)
    assert network["fan"][0][0] <= flows["fan"] <= network["fan"][-1][0], "the fan is off its curve"
    for section in network["sections"]:
        name = section["name"]
        assert height(sizes[name]) <= section["depth"], name
        assert max(flows[name], required[name]) * 1000 / area(sizes[name]) <= section["max_speed"], name
        assert abs(flows[name] / required[name] - 1) * 100 <= network["tolerance_percent"], name
        assert is_as_asked(section, sizes[name], settings[name], sizes.get(section["from"])), name

    lost, sources = path_losses(network, sizes), {s["name"]: s["from"] for s in network["sections"]}
    worst = re.search(r"Worst path: (.*)", outcome.stdout)[1].split(" > ")
    assert [sources[name] for name in worst] == ["fan"] + worst[:-1]
    assert lost[worst[-1]] > max(lost.values()) - 0.01, "another path loses more"
    return outcome.stdout, sizes, settings
