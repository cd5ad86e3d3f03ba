#!/usr/bin/env python3
"""Runs two copies of the built server on one database, with racing writes and the largest swaps."""
import os
import socket
import subprocess
import time
from concurrent.futures import ThreadPoolExecutor
from datetime import datetime, timedelta, timezone

from harness import SCHEDULER, call, ok, port_of, serving, settings_of

FIRST_DAY = datetime.now(timezone.utc).replace(hour=0, minute=0, second=0, microsecond=0) + timedelta(days=2)
LONGEST_CYCLE = 20
WEEKLY_QUOTA = 50


def add_teacher(name):
    """Each teacher has a class and a room of their own."""
    teacher = ok("POST", "/teachers", {"name": name, "daily_minutes": 120})
    teacher["token"] = ok("POST", f"/teachers/{teacher['id']}/token")["token"]
    teacher["class"] = ok("POST", "/classes", {"name": name, "students": 20})["id"]
    teacher["room"] = ok("POST", "/rooms", {"name": name, "capacity": 20})["id"]
    return teacher


def publish(teacher, day, hour):
    return ok("POST", "/lessons", {
        "subject": "\N{ABACUS}" * 100,
        "teacher_id": teacher["id"],
        "class_id": teacher["class"],
        "room_id": teacher["room"],
        "starts_at": (FIRST_DAY + timedelta(days=day, hours=hour)).isoformat(),
        "minutes": 60,
    })


def propose(teacher, lessons):
    cycle = [{"lesson_id": lesson["id"]} for lesson in lessons]
    return f"/proposals/{ok('POST', '/proposals', {'cycle': cycle}, teacher['token'])['id']}"


def agree(teachers, lessons):
    swap = propose(teachers[0], lessons)
    for teacher in teachers:
        ok("PUT", f"{swap}/consent", token=teacher["token"])
    return swap


def approve_together(swaps):
    with ThreadPoolExecutor(len(swaps)) as pool:
        return list(pool.map(lambda at: call("POST", f"{swaps[at]}/approve", copy=at % 2), range(len(swaps))))


def race_for_one_day(teachers):
    """Nineteen swaps share no lesson, and each adds an hour to one teacher's day that has room for two."""
    first, others = teachers[0], teachers[1:]
    cycles = [[publish(first, 1 + at, 9), publish(other, 0, at)] for at, other in enumerate(others)]
    replies = approve_together([agree([first, other], cycle) for other, cycle in zip(others, cycles)])
    assert sorted(status for status, _ in replies) == [200] * 2 + [409] * 17, replies
    for (status, reply), cycle in zip(replies, cycles):
        if status == 409:
            assert [reason["kind"] for reason in reply["reasons"]] == ["over_daily_limit"], reply
        expected = cycle[::-1] if status == 200 else cycle
        for lesson, slot in zip(cycle, expected):
            assert ok("GET", f"/lessons/{lesson['id']}")["starts_at"] == slot["starts_at"]


def largest_swaps(teachers):
    """Four teachers spend their quota on the longest cycle, so every swap competes with every other."""
    lessons = [publish(teacher, 30 + at, 9) for at, teacher in enumerate(teachers)]
    swaps = [propose(teacher, lessons) for teacher in teachers[1:5] for _ in range(WEEKLY_QUOTA)]
    agreed = [agree(teachers[5:] + teachers[:5], lessons) for _ in range(4)]
    assert len(ok("GET", "/proposals?status=pending")["items"]) == 100

    report = ok("GET", "/competition")["items"][-1]
    assert len(report["needs_consent_from"]) == LONGEST_CYCLE
    assert {len(contest["proposal_ids"]) for contest in report["contests"]} == {len(swaps + agreed) - 1}

    assert sorted(status for status, _ in approve_together(agreed)) == [200, 409, 409, 409]
    for lesson, slot in zip(lessons, lessons[1:] + lessons[:1]):
        moved = ok("GET", f"/lessons/{lesson['id']}")
        assert (moved["starts_at"], moved["room_id"]) == (slot["starts_at"], slot["room_id"])


def change_every_room(teachers):
    """Each room of the longest cycle is changed on one copy, while its teachers read and consent on the other."""
    lessons = [publish(teacher, 70 + at, 9) for at, teacher in enumerate(teachers)]
    swap = agree(teachers, lessons)
    reads, unversioned_consents = [], []

    def read(teacher):
        asked_at = time.monotonic()
        _, shown = call("GET", swap, token=teacher["token"], copy=1)
        reads.append((teacher["id"], asked_at, shown))
        return shown

    def keep_room(lesson):
        ok("PATCH", f"{swap}/moves/{lesson['id']}", {"room_id": lesson["room_id"]})

    def read_and_consent(teacher):
        shown = read(teacher)
        status, reply = call("PUT", f"{swap}/consent", token=teacher["token"], copy=1)
        if status == 200:
            assert reply["version"] >= shown["version"], (shown["version"], reply["version"])
            unversioned_consents.append((teacher["id"], time.monotonic(), reply))
        else:
            assert (status, reply["code"]) == (409, "room_changed"), reply

    def consent_on_first_of_two_screens(teacher):
        shown, _ = read(teacher), read(teacher)
        status, reply = call("PUT", f"{swap}/consent", {"version": shown["version"]}, teacher["token"], copy=1)
        if status == 200:
            assert reply["moves"] == shown["moves"], (shown["version"], reply["version"])
        else:
            assert (status, reply["code"]) == (409, "wrong_version"), reply

    with ThreadPoolExecutor(8) as pool:
        jobs = []
        for lesson, teacher, other in zip(lessons, teachers, teachers[::-1]):
            jobs += [
                pool.submit(keep_room, lesson),
                pool.submit(read_and_consent, teacher),
                pool.submit(consent_on_first_of_two_screens, other),
            ]
        for job in jobs:
            job.result()

    for teacher in teachers:
        read_and_consent(teacher)

    # A consent that names no version is for rooms that its teacher has fetched, on either screen.
    for teacher_id, answered_at, reply in unversioned_consents:
        fetched = [shown["moves"] for reader, asked_at, shown in reads if reader == teacher_id and asked_at < answered_at]
        assert reply["moves"] in fetched, (teacher_id, reply["version"])

    assert call("POST", f"{swap}/approve", {"version": LONGEST_CYCLE})[1]["code"] == "wrong_version"
    ok("POST", f"{swap}/approve", {"version": LONGEST_CYCLE + 1})
    for lesson, slot in zip(lessons, lessons[1:] + lessons[:1]):
        moved = ok("GET", f"/lessons/{lesson['id']}")
        assert (moved["starts_at"], moved["room_id"]) == (slot["starts_at"], lesson["room_id"])


def slow_client_holds_nobody_up(teacher):
    """Writes take turns, so one mustn't get its turn while its body is still on the way."""
    with socket.create_connection(("127.0.0.1", port_of(0))) as slow:
        slow.sendall((
            f"POST /proposals HTTP/1.1\r\nhost: 127.0.0.1\r\nauthorization: Bearer {teacher['token']}\r\n"
            "content-type: application/json\r\ncontent-length: 60000\r\n\r\n{"
        ).encode())
        time.sleep(0.3)
        ok("PATCH", f"/rooms/{teacher['room']}", {"capacity": 21})

        # It's still waiting, so the other write didn't get in by its timing out.
        slow.setblocking(False)
        try:
            raise AssertionError(slow.recv(100))
        except BlockingIOError:
            pass


def largest_stray_inputs(teacher):
    """The headers may have 32 KB, and the body 64 KiB."""
    for path, field in [("/lessons?" + "x&" * 16_000, "x"), ("/rooms?" + "y" * 32_000, "y" * 32_000)]:
        status, reply = call("GET", path)
        assert (status, reply["field"]) == (400, field), (status, reply)
    fields = {f"f{n}": 0 for n in range(5000)}
    for method, path, token in [("DELETE", "/lessons/1", SCHEDULER), ("POST", "/proposals", teacher["token"])]:
        status, reply = call(method, path, fields, token)
        assert (status, reply["field"]) == (400, "f0"), (status, reply)


def race_for_one_name():
    """Twenty spellings of the longest name are sent together."""
    names = ["\u00c9" * at + "\u00e9" * (100 - at) for at in range(20)]
    for path, number in [("/rooms", "capacity"), ("/classes", "students")]:
        with ThreadPoolExecutor(len(names)) as pool:
            replies = list(pool.map(
                lambda at: call("POST", path, {"name": names[at], number: 20}, copy=at % 2), range(len(names))))
        [added] = [reply for status, reply in replies if status == 201]
        refusals = [reply for status, reply in replies if status == 409]
        assert len(refusals) == len(names) - 1, replies
        assert all(f'{added["id"]}, "{added["name"]}"' in reply["error"] for reply in refusals), refusals


def another_zone_is_refused(teacher):
    """A lesson at 20:00 in UTC is on the next day in Auckland."""
    publish(teacher, 60, 20)
    third = subprocess.run(
        [os.environ["PROGRAM"]],
        env=settings_of(copy=2, time_zone="Pacific/Auckland"),
        capture_output=True, text=True, timeout=60,
    )
    assert third.returncode == 2, third
    assert "the school's zone is UTC, and Pacific/Auckland would put lesson" in third.stderr, third
    lesson = publish(teacher, 61, 20)
    assert lesson["starts_at"].startswith(lesson["day"]), lesson


def main():
    with serving(copies=2):
        teachers = [add_teacher(f"Teacher {n}") for n in range(LONGEST_CYCLE)]
        race_for_one_day(teachers)
        largest_swaps(teachers)
        change_every_room(teachers)
        slow_client_holds_nobody_up(teachers[0])
        largest_stray_inputs(teachers[0])
        race_for_one_name()
        another_zone_is_refused(teachers[0])


main()
