"""A separate reckoning of a network's sizes, losses and airflows.

It shares nothing with the program, and finds the settled airflows by another method.
"""
import math


def area(size):
    return math.pi * size["diameter"] ** 2 / 4 if "diameter" in size else size["width"] * size["height"]


def height(size):
    return size.get("diameter") or size["height"]


def label(size):
    return f"{size['diameter']} round" if "diameter" in size else f"{size['width']}x{size['height']}"


def look_up(table, flow):
    for (low, low_value), (high, high_value) in zip(table, table[1:]):
        if flow <= high:
            break
    return low_value + (high_value - low_value) * (flow - low) / (high - low)


def loss(section, size, setting, flow):
    tables = [size["bends"][bend] for bend in section["bends"]]
    if setting != "-":
        tables.append(size["damper"][setting])
    return look_up(size["friction"], flow) * section["length"] + sum(look_up(t, flow) for t in tables)


def open_setting(section):
    return "0" if section["damper"] else "-"


def add_up(sections, room_flows):
    flows = dict(room_flows)
    for section in reversed(sections):
        flows[section["from"]] = flows.get(section["from"], 0) + flows[section["name"]]
    return flows


def required_flows(sections):
    return add_up(sections, {s["name"]: s["airflow"] for s in sections if "room" in s})


def path_losses(network, sizes):
    required, lost = required_flows(network["sections"]), {"fan": 0}
    for section in network["sections"]:
        name = section["name"]
        lost[name] = lost[section["from"]] + loss(section, sizes[name], open_setting(section), required[name])
    return lost


def is_within_fan(network, sizes):
    provided = look_up(network["fan"], required_flows(network["sections"])["fan"])
    return max(path_losses(network, sizes).values()) <= provided


def settle(network, sizes, settings):
    """Treats the sections as resistors, and corrects their resistances until the flows hold still."""
    sections = network["sections"]
    flows = required_flows(sections)
    for _ in range(200):
        resistance, conductance = {}, {}
        for section in reversed(sections):
            name = section["name"]
            own = loss(section, sizes[name], settings[name], flows[name]) / flows[name]
            resistance[name] = own + (0 if "room" in section else 1 / conductance[name])
            conductance[section["from"]] = conductance.get(section["from"], 0) + 1 / resistance[name]

        low, high = 0, network["fan"][-1][0]
        for _ in range(60):
            middle = (low + high) / 2
            is_more = look_up(network["fan"], middle) * conductance["fan"] > middle
            low, high = (middle, high) if is_more else (low, middle)

        better = {"fan": low}
        for section in sections:
            source = section["from"]
            better[section["name"]] = better[source] / conductance[source] / resistance[section["name"]]
        if all(abs(better[name] / flow - 1) < 1e-8 for name, flow in flows.items()):
            return better
        flows = {name: (flow + better[name]) / 2 for name, flow in flows.items()}
    raise AssertionError("the flows didn't settle")
