#!/usr/bin/env python3
"""Runs the built server on a term of 9,750 lessons, with the widest search and the most absences."""
import os
import subprocess
import time
from datetime import date, timedelta

from harness import call, ok, serving

FIRST_DAY = date.today() + timedelta(days=3)
TEACHERS = 60
MAX_ABSENCES = 1000


def all_pages(path):
    items, after = [], ""
    while after is not None:
        page = ok("GET", f"{path}&after={after}")
        items += page["items"]
        after = page.get("next")
    return items


def write_directly(sql):
    """This many rows would take minutes through the routes. The database still checks each."""
    subprocess.run(["psql", "-Xq", "-c", sql, os.environ["DATABASE_URL"]], check=True)


def add_term():
    """Thirty classes have five lessons a day, on five days of each of 13 weeks. Each slot shuffles teachers and rooms."""
    write_directly(f"""
        insert into teacher (name, daily_minutes) select 'Teacher ' || n, 300 from generate_series(1, {TEACHERS}) n;
        insert into class (name, students) select 'Class ' || n, 25 from generate_series(1, 30) n;
        insert into room (name, capacity) select 'Room ' || n, 30 from generate_series(1, 40) n;
        insert into lesson (subject, teacher_id, class_id, room_id, day, starts_at, minutes)
        select 'Maths', teachers[c], c, rooms[c],
          date '{FIRST_DAY}' + d, timestamptz '{FIRST_DAY} 09:00Z' + (24 * d + p) * interval '1 hour', 60
        from generate_series(0, 90) d, generate_series(0, 4) p,
          lateral (select array_agg(id order by md5(concat_ws(' ', name, d, p))) from teacher) t (teachers),
          lateral (select array_agg(id order by md5(concat_ws(' ', name, d, p))) from room) r (rooms),
          generate_series(1, 30) c
        where d % 7 < 5 order by d, p, c;
        analyze lesson
        """)
    ok("GET", "/lessons/9750")


def add_most_absences():
    """They're in the evenings of the searched weeks, so a search loads them all and loses no swap."""
    write_directly(f"""
        insert into absence (teacher_id, starts_at, ends_at)
        select teacher.id, starts_at, starts_at + interval '1 minute' from teacher, (
          select timestamptz '{FIRST_DAY} 18:00Z' + (n % 25 * 1440 + n / 25) * interval '1 minute' as starts_at
          from generate_series(0, {MAX_ABSENCES - 1}) n) evenings;
        analyze absence
        """)


def search(days, rooms):
    return f"/lessons/1/swaps?from={FIRST_DAY}&to={FIRST_DAY + timedelta(days=days - 1)}&rooms={rooms}"


def fortnight_takes_under_a_second():
    """It goes by the best of five, since other tests share the machine."""
    for rooms in ["own", "slot"]:
        seconds = []
        for _ in range(5):
            began = time.monotonic()
            assert ok("GET", search(14, rooms))["items"]
            seconds.append(time.monotonic() - began)
        assert min(seconds) < 1, seconds


def widest_search():
    """Four weeks have 100 of the class's lessons."""
    assert call("GET", search(29, "slot"))[1]["code"] == "range_too_wide"
    offers = all_pages(search(28, "slot"))
    places = [(len(offer["moves"]), [move["lesson"]["starts_at"] for move in offer["moves"]]) for offer in offers]
    assert len(offers) > 100 and all(a < b for a, b in zip(places, places[1:])), places
    return offers


def approve(offer):
    teachers = [move["lesson"]["teacher_id"] for move in offer["moves"]]
    tokens = [ok("POST", f"/teachers/{teacher}/token")["token"] for teacher in teachers]
    proposal = ok("POST", "/proposals", {"cycle": offer["cycle"]}, tokens[0])
    assert proposal["moves"] == offer["moves"], proposal
    for token in tokens:
        ok("PUT", f"/proposals/{proposal['id']}/consent", token=token)
    assert ok("GET", f"/proposals/{proposal['id']}/obstacles")["reasons"] == []
    ok("POST", f"/proposals/{proposal['id']}/approve")


def last_absence_covers_the_term():
    path = "/teachers/1/absences"
    all_term = {"starts_at": f"{FIRST_DAY}T00:00:00Z", "ends_at": f"{FIRST_DAY + timedelta(weeks=13)}T00:00:00Z"}
    assert call("POST", path, all_term)[1]["code"] == "too_many_absences"
    absences = all_pages(f"{path}?limit=100")
    assert len(absences) == MAX_ABSENCES
    ok("DELETE", f"{path}/{absences[0]['id']}")
    lessons = all_pages("/lessons?teacher_id=1")
    assert ok("POST", path, all_term)["lesson_ids"] == [lesson["id"] for lesson in lessons]

    same = {field: lessons[0][field] for field in ["teacher_id", "class_id", "room_id", "starts_at", "minutes"]}
    ok("PUT", f"/lessons/{lessons[0]['id']}", {**same, "subject": "Art", "version": lessons[0]["version"]})
    _, refusal = call("POST", "/lessons", {**same, "subject": "Art", "starts_at": f"{FIRST_DAY}T07:00:00Z"})
    assert [reason["kind"] for reason in refusal["reasons"]] == ["teacher_away"], refusal


def main():
    with serving():
        add_term()
        fortnight_takes_under_a_second()
        offers = widest_search()
        add_most_absences()
        fortnight_takes_under_a_second()
        assert widest_search() == offers
        approve(offers[-1])
        last_absence_covers_the_term()


main()
