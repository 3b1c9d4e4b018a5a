#!/usr/bin/env python3
"""Each of these networks has been spoiled. The report has to name just the sections that are at fault."""
import jobs
import model
import program

catalog = jobs.make_catalog(jobs.FINE_DAMPER)


def refusal(network):
    return program.expect_exit(1, network, catalog).split("\n\n")


def fitting(section, flow):
    return [
        size for size in catalog
        if model.height(size) <= section["depth"] and flow * 1000 / model.area(size) <= section["max_speed"]
    ]


def expect_shallow_sections_named(network):
    sections = network["sections"]
    required = model.required_flows(sections)
    for section in sections[::3]:
        section["depth"] = 120

    stuck = [s["name"] for s in sections if not fitting(s, required[s["name"]])]
    assert sorted(part.split()[0] for part in refusal(network)[1:]) == sorted(stuck)


def expect_starved_paths_named(network):
    sections = network["sections"]
    required, lost, paths = model.required_flows(sections), {"fan": 0}, {"fan": []}
    for section in sections:
        name, flow = section["name"], required[section["name"]]
        least = min(model.loss(section, size, model.open_setting(section), flow) for size in fitting(section, flow))
        lost[name], paths[name] = lost[section["from"]] + least, paths[section["from"]] + [name]

    # This fan is too weak for about half of the rooms.
    rooms = sorted((s["name"] for s in sections if "room" in s), key=lost.get, reverse=True)
    starved = rooms[:len(rooms) // 2]
    pressure = (lost[starved[-1]] + lost[rooms[len(starved)]]) / 2
    network["fan"] = [[0, pressure], [2 * required["fan"], pressure]]

    _, room_table, section_table = refusal(network)
    room_rows, section_rows = program.table(room_table), program.table(section_table)
    assert sorted(row[1] for row in room_rows) == sorted(starved)
    assert all(abs(float(row[2].split()[0]) - lost[row[1]]) < 0.006 for row in room_rows)
    assert sorted(row[0] for row in section_rows) == sorted({s for room in starved for s in paths[room]})


def expect_flooded_room_named(network):
    room = jobs.flood_a_room(network)
    rows = program.table(refusal(network)[1])
    assert [row[-1] for row in rows if row[0] == room["name"]] == ["too much air"]


for seed, (rooms, corridor) in enumerate([(6, 4), (40, 10), (200, 10)]):
    for expect in [expect_shallow_sections_named, expect_starved_paths_named, expect_flooded_room_named]:
        print(f"seed {seed}: {rooms} rooms, {expect.__name__}", flush=True)
        expect(jobs.plant(seed, rooms, corridor, 10, catalog))
