"""Holds the plan that the program prints to the rules, by the model's reckoning."""
import re

import program
from model import area, height, is_within_fan, label, path_losses, required_flows, settle


def is_as_asked(section, size, setting, feeder):
    joint = section.get("joint", "any") if feeder else "any"
    return (
        section.get("size", label(size)) == label(size)
        and section.get("setting", setting) == setting
        and section.get("shape", "any") in ["any", "round" if "diameter" in size else "rectangular"]
        and (joint != "same" or size == feeder)
        and (joint != "reducing" or area(size) <= area(feeder))
    )


def expect_sound_plan(network, catalog, seconds=None):
    """Returns the report, and each section's size and setting."""
    report = program.expect_exit(0, network, catalog, seconds)
    rows = program.table(report.split("\n\n")[1], headings=2)
    by_label = {label(size): size for size in catalog}
    sizes = {row[0]: by_label[row[1]] for row in rows}
    settings = {row[0]: row[2] for row in rows}
    flows = settle(network, sizes, settings)
    required = required_flows(network["sections"])

    assert len(rows) == len(network["sections"])
    assert all(abs(float(row[3]) - flows[row[0]]) < 0.06 for row in rows), "the airflows are misreported"
    assert is_within_fan(network, sizes)
    assert network["fan"][0][0] <= flows["fan"] <= network["fan"][-1][0], "the fan is off its curve"
    for section in network["sections"]:
        name = section["name"]
        assert height(sizes[name]) <= section["depth"], name
        assert max(flows[name], required[name]) * 1000 / area(sizes[name]) <= section["max_speed"], name
        assert abs(flows[name] / required[name] - 1) * 100 <= network["tolerance_percent"], name
        assert is_as_asked(section, sizes[name], settings[name], sizes.get(section["from"])), name

    lost, sources = path_losses(network, sizes), {s["name"]: s["from"] for s in network["sections"]}
    worst = re.search(r"Worst path: (.*)", report)[1].split(" > ")
    assert [sources[name] for name in worst] == ["fan"] + worst[:-1]
    assert lost[worst[-1]] > max(lost.values()) - 0.01, "another path loses more"
    return report, sizes, settings
