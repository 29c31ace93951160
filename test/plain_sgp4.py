#!/usr/bin/env python3
# Compares the built server with a separate, plain SGP4, for sets from all over the allowed range.
# SETS says how many to try.
import os
import random
from datetime import datetime, timezone
from math import atan2, cos, dist, pi, radians, sin, sqrt

from harness import Client, run

HOUR, MONTH = 3600, 30 * 86400
RADIUS, J2, J3, J4 = 6378.135, 0.001082616, -0.00000253881, -0.00000165597
XKE = 60 / sqrt(RADIUS**3 / 398600.8)


def sgp4(inclination, node, ecco, perigee, anomaly, revs_per_day, bstar):
    """Follows the 2006 report's listing, names and all. Returns a function from seconds after the
    epoch to a position in km, in a frame that doesn't turn, or to None for a breakdown."""
    inclo, nodeo, argpo, mo = map(radians, (inclination, node, perigee, anomaly))
    no = revs_per_day * 2 * pi / 1440
    omeosq, cosio, sinio = 1 - ecco**2, cos(inclo), sin(inclo)
    con41, x1mth2, x7thm1 = 3 * cosio**2 - 1, 1 - cosio**2, 7 * cosio**2 - 1
    ak, d1 = (XKE / no) ** (2 / 3), 0.75 * J2 * con41 / omeosq**1.5
    delta = d1 / ak**2
    no /= 1 + d1 / (ak * (1 - delta**2 - delta * (1 / 3 + 134 * delta**2 / 81))) ** 2
    ao = (XKE / no) ** (2 / 3)
    perige = (ao * (1 - ecco) - 1) * RADIUS
    sfour = 78 if perige >= 156 else perige - 78 if perige >= 98 else 20
    qzms24, sfour = ((120 - sfour) / RADIUS) ** 4, sfour / RADIUS + 1
    pinvsq, tsi = 1 / (ao * omeosq) ** 2, 1 / (ao - sfour)
    eta = ao * ecco * tsi
    etasq, eeta, psisq = eta**2, ecco * eta, abs(1 - eta**2)
    coef = qzms24 * tsi**4
    coef1 = coef / psisq**3.5
    cc1 = bstar * coef1 * no * (
        ao * (1 + 1.5 * etasq + eeta * (4 + etasq))
        + 0.375 * J2 * tsi / psisq * con41 * (8 + 3 * etasq * (8 + etasq)))
    cc3 = -2 * coef * tsi * J3 / J2 * no * sinio / ecco if ecco > 1e-4 else 0
    cc4 = 2 * no * coef1 * ao * omeosq * (
        eta * (2 + 0.5 * etasq) + ecco * (0.5 + 2 * etasq) - J2 * tsi / (ao * psisq) * (
            -3 * con41 * (1 - 2 * eeta + etasq * (1.5 - 0.5 * eeta))
            + 0.75 * x1mth2 * (2 * etasq - eeta * (1 + etasq)) * cos(2 * argpo)))
    cc5 = 2 * coef1 * ao * omeosq * (1 + 2.75 * (etasq + eeta) + eeta * etasq)
    temp1 = 1.5 * J2 * pinvsq * no
    temp2, temp3 = 0.5 * temp1 * J2 * pinvsq, -0.46875 * J4 * pinvsq**2 * no
    mdot = no + sqrt(omeosq) * (
        0.5 * temp1 * con41 + 0.0625 * temp2 * (13 - 78 * cosio**2 + 137 * cosio**4))
    argpdot = (-0.5 * temp1 * (1 - 5 * cosio**2)
               + 0.0625 * temp2 * (7 - 114 * cosio**2 + 395 * cosio**4)
               + temp3 * (3 - 36 * cosio**2 + 49 * cosio**4))
    xhdot1 = -temp1 * cosio
    nodedot = xhdot1 + (0.5 * temp2 * (4 - 19 * cosio**2) + 2 * temp3 * (3 - 7 * cosio**2)) * cosio
    xmcof = -2 / 3 * coef * bstar / eeta if ecco > 1e-4 else 0
    xlcof = -0.25 * J3 / J2 * sinio * (3 + 5 * cosio) / max(1 + cosio, 1.5e-12)
    d2 = 4 * ao * tsi * cc1**2
    temp = d2 * tsi * cc1 / 3
    d3, d4 = (17 * ao + sfour) * temp, 0.5 * temp * ao * tsi * (221 * ao + 31 * sfour) * cc1
    t3cof, t4cof = d2 + 2 * cc1**2, 0.25 * (3 * d3 + cc1 * (12 * d2 + 10 * cc1**2))
    t5cof = 0.2 * (3 * d4 + 12 * cc1 * d3 + 6 * d2**2 + 15 * cc1**2 * (2 * d2 + cc1**2))

    def position(seconds):
        t = seconds / 60
        mm, argpm = mo + mdot * t, argpo + argpdot * t
        nodem = nodeo + nodedot * t + 3.5 * omeosq * xhdot1 * cc1 * t**2
        tempa, tempe, templ = 1 - cc1 * t, bstar * cc4 * t, 1.5 * cc1 * t**2
        if perige >= 220:
            delm = xmcof * ((1 + eta * cos(mm)) ** 3 - (1 + eta * cos(mo)) ** 3)
            shift = bstar * cc3 * cos(argpo) * t + delm
            mm, argpm = mm + shift, argpm - shift
            tempa -= d2 * t**2 + d3 * t**3 + d4 * t**4
            tempe += bstar * cc5 * (sin(mm) - sin(mo))
            templ += t3cof * t**3 + t4cof * t**4 + t5cof * t**5
        am, em = ao * tempa**2, ecco - tempe
        if not -0.001 <= em < 1:
            return None
        em = max(em, 1e-6)
        if (am * (1 - em) - 1) * RADIUS < 100 or am > 1.1 * ao:
            return None

        temp = 1 / (am * (1 - em**2))
        axnl, aynl = em * cos(argpm), em * sin(argpm) - temp * 0.5 * J3 / J2 * sinio
        u = eo1 = (mm + no * templ + argpm + temp * xlcof * axnl) % (2 * pi)
        for _ in range(10):
            step = (u - aynl * cos(eo1) + axnl * sin(eo1) - eo1) / (
                1 - cos(eo1) * axnl - sin(eo1) * aynl)
            eo1 += max(-0.95, min(step, 0.95))
            if abs(step) < 1e-12:
                break
        el2 = axnl**2 + aynl**2
        if el2 > 1:
            return None
        rl, betal = am * (1 - axnl * cos(eo1) - aynl * sin(eo1)), sqrt(1 - el2)
        temp = (axnl * sin(eo1) - aynl * cos(eo1)) / (1 + betal)
        su = atan2(sin(eo1) - aynl - axnl * temp, cos(eo1) - axnl + aynl * temp)
        sin2u, cos2u, pl = sin(2 * su), cos(2 * su), am * (1 - el2)
        temp1, temp2 = 0.5 * J2 / pl, 0.5 * J2 / pl**2
        mrt = rl * (1 - 1.5 * temp2 * betal * con41) + 0.5 * temp1 * x1mth2 * cos2u
        if mrt < 1:
            return None
        su -= 0.25 * temp2 * x7thm1 * sin2u
        xnode = nodem + 1.5 * temp2 * cosio * sin2u
        xinc = inclo + 1.5 * temp2 * cosio * sinio * cos2u
        return [mrt * RADIUS * part for part in (
            cos(xnode) * cos(su) - sin(xnode) * cos(xinc) * sin(su),
            sin(xnode) * cos(su) + cos(xnode) * cos(xinc) * sin(su),
            sin(xinc) * sin(su))]

    return position


def time_text(second):
    return datetime.fromtimestamp(second, timezone.utc).strftime("%Y-%m-%dT%H:%M:%SZ")


def second_of(text):
    return int(datetime.strptime(text, "%Y-%m-%dT%H:%M:%S%z").timestamp())


def range_from_equator(position, second, longitude):
    sidereal = 4.894961212823 + 2 * pi * 1.00273790935 / 86400 * (second - 946728000)
    angle = sidereal + radians(longitude)
    return dist(position, (6378.137 * cos(angle), 6378.137 * sin(angle), 0))


def any_set(rng):
    eccentricity = rng.choice([0, 10 ** rng.uniform(-4.2, -0.35), 10 ** rng.uniform(-4.2, -2)])
    major = min((RADIUS + 90 * 30 ** rng.random()) / (1 - eccentricity), 12250)
    return {
        "inclination": rng.choice([0, 180, rng.uniform(0, 179), rng.uniform(0, 179)]),
        "node": rng.uniform(0, 360),
        "eccentricity": eccentricity,
        "perigee": rng.uniform(0, 360),
        "anomaly": rng.uniform(0, 360),
        "revs_per_day": sqrt(398600.8 / major**3) * 86400 / (2 * pi),
        "drag": rng.choice([-1, 1]) * 10 ** rng.uniform(-5, 0),
    }


def check_set(client, rng):
    """Returns what became of the set."""
    numbers, epoch = any_set(rng), rng.randrange(31_536_000, 253_370_764_800)
    fields = " ".join(f"{key}={value}" for key, value in numbers.items())
    line = f"satellite s epoch={time_text(epoch)} {fields}"
    position, answer = sgp4(*numbers.values()), client.ask(line)

    def breaks_down(seconds):
        return any(position(second) is None for second in seconds)

    if breaks_down(range(-HOUR, HOUR + 1, 5)) or answer[0] == "error":
        assert answer[:3] == ["error", "s", "impossible_orbit"], (line, answer)
        assert breaks_down(range(-HOUR, HOUR + 1)), (line, answer)
        return "refused"

    start, end = (second_of(word.partition("=")[2]) - epoch for word in answer[2:])
    assert -MONTH <= start < 0 < end <= MONTH, (line, answer)
    assert start == -MONTH or breaks_down(range(start, start - HOUR, -1)), (line, answer)
    assert end == MONTH or breaks_down(range(end, end + HOUR)), (line, answer)
    assert not breaks_down(range(start, end, (end - start) // 500)), (line, answer)
    assert not breaks_down(range(start, min(start + 3 * HOUR, end), 20)), (line, answer)
    assert not breaks_down(range(max(end - 3 * HOUR, start), end, 20)), (line, answer)

    # A range is rounded to 100 m, so an error of 20 m would soon show among so many.
    for second in [start, end - 1] + [rng.randrange(start, end) for _ in range(4)]:
        for longitude in 0, 90:
            at = epoch + second
            words = client.ask(f"point aim satellite=s station={longitude} at={time_text(at)} hz=1")
            expected = range_from_equator(position(second), at, longitude)
            assert abs(float(words[5].removeprefix("range_km=")) - expected) < 0.055, (line, words)

    return "whole" if (start, end) == (-MONTH, MONTH) else "cut short"


def sets_have_the_plain_spans_refusals_and_ranges(_server):
    client = Client([f"station {east} latitude=0 longitude={east}" for east in (0, 90)])
    rng = random.Random(1)
    outcomes = [check_set(client, rng) for _ in range(int(os.environ.get("SETS", 400)))]
    assert min(map(outcomes.count, ["refused", "cut short", "whole"])) > 20, outcomes
    client.close()


run(sets_have_the_plain_spans_refusals_and_ranges)
