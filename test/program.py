"""Runs the built program, $PROGRAM, for the scripts here."""
import json
import os
import resource
import subprocess
import tempfile


def processor_seconds():
    usage = resource.getrusage(resource.RUSAGE_CHILDREN)
    return usage.ru_utime + usage.ru_stime


def run(site, *flags, order=None, timeout=None):
    """Returns what the program prints for the site, and the processor time that it took.

    It has to exit with 1, since each site here breaks a promise, and each order is refused.
    """
    with tempfile.NamedTemporaryFile("w") as orders:
        if order is not None:
            json.dump([order], orders)
            orders.flush()
            flags += ("--orders", orders.name)

        start = processor_seconds()
        result = subprocess.run(
            [os.environ["PROGRAM"], *flags],
            input=json.dumps(site), capture_output=True, text=True, timeout=timeout,
        )
    assert result.returncode == 1, result.stderr
    return result.stdout, processor_seconds() - start


def check_grades(site, two_cords="platinum", one_cord="silver"):
    """Checks each rack's grade, and returns the processor time that grading took."""
    output, seconds = run(site, "--json")
    verdicts = json.loads(output)
    assert [verdict["rack"] for verdict in verdicts] == [rack["name"] for rack in site["racks"]]
    for verdict, rack in zip(verdicts, site["racks"]):
        assert verdict["grade"] == (two_cords if len(rack["from"]) == 2 else one_cord), verdict
    return seconds
