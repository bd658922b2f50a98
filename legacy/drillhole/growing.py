"""Grows stretches outward from rich samples, one neighbor at a time."""

from decimal import MAX_PREC, Decimal, localcontext
from typing import NamedTuple


class Sample(NamedTuple):
    top: Decimal
    bottom: Decimal
    grade: Decimal


class Limits(NamedTuple):
    """Waste is core below the cutoff. A limit of None allows any amount."""

    cutoff: Decimal
    min_length: Decimal = Decimal(0)
    max_waste: Decimal | None = None
    max_waste_run: Decimal | None = None
    max_stretches: int | None = None


def grow(samples, limits):
    """Returns stretches in depth order, each as the (start, end) of a slice of the samples.

    The samples are one hole's, in depth order.
    """
    is_taken = [False] * len(samples)
    ore = [at for at, sample in enumerate(samples) if sample.grade >= limits.cutoff]
    stretches = []

    # By default, Decimal rounds to 28 digits, which could lift a stretch over the cutoff.
    with localcontext(prec=MAX_PREC):
        for seed in sorted(ore, key=lambda at: -samples[at].grade):
            if is_taken[seed]:
                continue

            start, end = _grow_from(seed, samples, limits, is_taken)
            start, end = _trim(start, end, samples, limits)

            # Even one that's too short keeps its core, or each nearby seed would grow over it again.
            is_taken[start:end] = [True] * (end - start)
            if _length(start, end, samples) >= limits.min_length:
                stretches.append((start, end))

        if limits.max_stretches is not None:
            stretches.sort(key=lambda stretch: (-_score(*stretch, samples, limits), stretch))
            del stretches[limits.max_stretches :]

    return sorted(stretches)


def _length(start, end, samples):
    return samples[end - 1].bottom - samples[start].top


def _score(start, end, samples, limits):
    core = samples[start:end]
    return sum((sample.bottom - sample.top) * (sample.grade - limits.cutoff) for sample in core)


def _is_within(length, limit):
    return limit is None or length <= limit


def _grow_from(seed, samples, limits, is_taken):
    """Adds the richer neighbor for as long as either keeps the cutoff and the waste limits."""
    up, down = -1, 1
    edges = {up: seed, down: seed}
    runs = {up: 0, down: 0}  # The unbroken waste at each edge.
    waste = 0
    score = _length(seed, seed + 1, samples) * (samples[seed].grade - limits.cutoff)

    while True:
        steps = []
        for side, edge in edges.items():
            at = edge + side
            if not 0 <= at < len(samples) or is_taken[at]:
                continue
            if samples[min(at, edge)].bottom != samples[max(at, edge)].top:
                continue

            length, grade = _length(at, at + 1, samples), samples[at].grade
            is_waste = grade < limits.cutoff
            next_score = score + length * (grade - limits.cutoff)
            next_waste = waste + length if is_waste else waste
            next_run = runs[side] + length if is_waste else 0
            if (
                next_score >= 0
                and _is_within(next_waste, limits.max_waste)
                and _is_within(next_run, limits.max_waste_run)
            ):
                steps.append((grade, side, next_score, next_waste, next_run))

        if not steps:
            return edges[up], edges[down] + 1

        _, side, score, waste, run = max(steps, key=lambda step: step[0])
        edges[side] += side
        runs[side] = run


def _trim(start, end, samples, limits):
    """Drops waste from the ends, the poorer first, unless the minimum length needs it."""
    while True:
        cuts = [
            (samples[at].grade, rest)
            for at, rest in [(start, (start + 1, end)), (end - 1, (start, end - 1))]
            if samples[at].grade < limits.cutoff and _length(*rest, samples) >= limits.min_length
        ]
        if not cuts:
            return start, end
        _, (start, end) = min(cuts)
