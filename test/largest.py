#!/usr/bin/env python3
"""Fills the built server to its quotas, and checks each report against what the records imply.

Every release is offered on all 50 systems and breaks, so the reports are as long as they can be.
The reports are asked for again with the quotas for credentials and incidents full.
A second server then records the largest step of a rescue that the quotas allow.
With --worst, the ids and each system's table are as long as they can be too.
"""
import http.client, json, os, subprocess, sys, threading, time
from concurrent.futures import ThreadPoolExecutor

IS_WORST = "--worst" in sys.argv
TOKEN = "ann-0123456789abcdef"
SYSTEMS, MODELS, RELEASES, FILES = 50, 5_000, 10_000, 100_000
LEAVES = FILES - RELEASES
CREDENTIALS, INCIDENTS = 1_000, 10_000
LIFE = {"valid_from": "2020-01-01T00:00:00Z", "expires_at": "2100-01-01T00:00:00Z"}
local = threading.local()


def name(kind, number):
    return f"{kind}{number:06}".ljust(100 if IS_WORST else 0, "x")


def call(method, path, body=None, status=200):
    if not hasattr(local, "connection"):
        local.connection = http.client.HTTPConnection("127.0.0.1", int(os.environ["PORT"]))
    headers = {"Authorization": f"Bearer {TOKEN}", "Content-Type": "application/json"}
    local.connection.request(method, path, body and json.dumps(body), headers)
    reply = local.connection.getresponse()
    text = reply.read()
    assert reply.status == status, (path, reply.status, text[:300])
    return text


def put_all(table, kind, numbers, record):
    with ThreadPoolExecutor(32) as pool:
        list(pool.map(lambda n: call("PUT", f"/{table}/{name(kind, n)}", record(n), 201), numbers))


def report(path, credential=0):
    started = time.monotonic()
    text = call("GET", f"/credentials/{name('c', credential)}/{path}")
    print(f"{path[:24]}: {time.monotonic() - started:.1f} s, {len(text) >> 20} MiB", flush=True)
    return json.loads(text)


def issuer(number):
    return f"{number:02}".rjust(200 if IS_WORST else 0, "i")


def signings(number):
    stamped = time.strftime("%Y-%m-%dT%H:%M:%SZ", time.gmtime(1_600_000_000 + number))
    timestamp = {"authority": issuer(49), "time": stamped}
    signing = {"credential": name("c", 0), "digest": "sha256", "timestamp": timestamp}
    return [signing] * (8 if IS_WORST else 1)


def fill_tables():
    """Records two credentials and all the systems, and returns the systems' ids."""
    rows = range(0 if IS_WORST else 47, 50)
    table = {
        "accepts": [{"issuer": issuer(row), "digest": "sha256"} for row in rows],
        "timestamp_authorities": [issuer(row) for row in rows],
    }
    systems = [name("s", n) for n in range(SYSTEMS)]
    put_all("credentials", "c", [0, 1], lambda _: {"issuer": issuer(49), **LIFE})
    put_all("systems", "s", range(SYSTEMS), lambda _: table)
    call("PUT", "/systems/one-too-many", table, 409)
    return systems


def fill():
    systems = fill_tables()
    put_all("models", "m", range(MODELS), lambda _: {"name": "Printer", "systems": systems})
    put_all("files", "f", range(LEAVES), lambda n: {"signings": signings(n)})

    # Each release has 50 files and 50 models, which makes a million links.
    put_all("files", "p", range(RELEASES), lambda n: {
        "signings": signings(LEAVES + n),
        "contains": [name("f", (n * 50 + i) % LEAVES) for i in range(50)],
    })
    release = lambda n, model_count: {
        "package": name("p", n),
        "models": [name("m", (n + i) % MODELS) for i in range(model_count)],
        "systems": systems,
    }
    put_all("releases", "r", range(RELEASES), lambda n: release(n, 50))
    call("PUT", f"/releases/{name('r', 0)}", release(0, 51), 409)


def check_reports():
    assert len(report("coverage")["releases"]) == RELEASES

    impact = report("impact?cutoff=2020-01-01")
    assert len(impact["stranded_models"]) == MODELS * SYSTEMS
    assert len(impact["broken_releases"]) == RELEASES * SYSTEMS
    signed = set()
    for repair in impact["repairs"]:
        assert signed.issuperset(repair["after"])
        signed.add(repair["file"])
    assert len(signed) == FILES

    assert report("impact?cutoff=2021-01-01")["repairs"] == []

    steps = report("timeline")["steps"]
    assert len(steps) == RELEASES
    assert sum(len(step["loses"]["stranded_models"]) for step in steps) == MODELS * SYSTEMS


def plan_rescue(more="", credential=0):
    return report(f"rescue?{more}cutoff=2020-01-01&with={name('c', 1)}&digest=sha256&authority={issuer(49)}", credential)


def record_step(step, status):
    signing = {**signings(0)[0], "credential": name("c", 1)}
    body = {"suffix": "2", "signing": signing, "systems": step["systems"], "files": step["files"]}
    started = time.monotonic()
    text = call("POST", f"/releases/{step['release']}/reissue", body, status)
    print(f"reissue of {len(step['files'])} files: {status}, {time.monotonic() - started:.1f} s", flush=True)
    return text


def check_thefts():
    """Every credential but the replacement is stolen, and the signer has all the other incidents."""
    vars(local).clear()  # The server may have closed this thread's idle connection.
    put_all("credentials", "c", range(2, CREDENTIALS), lambda _: {"issuer": issuer(49), **LIFE})
    stolen = lambda n: n if 2 <= n < CREDENTIALS else 0
    put_all("incidents", "i", range(INCIDENTS), lambda n: {
        "credential": name("c", stolen(n)),
        "evidence": {"kind": "suspected_theft", "since": "2020-01-01T00:00:00Z"},
        "note": "n" * 2000,
    })

    missed = [name("i", n) for n in range(INCIDENTS) if stolen(n) == 0]
    revoked = call("PUT", f"/credentials/{name('c', 0)}/revocation", {"cutoff": "2021-01-01T00:00:00Z"}, 201)
    assert json.loads(revoked)["revocation_misses"] == missed
    assert report("recommendation")["revocation_misses"] == missed

    # Credential 2 has signed nothing, so all that's lost is lost to the signer's theft.
    others = [
        {"credential": name("c", n), "cutoff": "2020-01-01T00:00:00.000Z"}
        for n in [0, *range(3, CREDENTIALS)]
    ]
    impact = report("impact", 2)
    assert impact["other_cutoffs"] == others
    assert sum(row["has_driver_today"] for row in impact["stranded_models"]) == MODELS * SYSTEMS

    timeline = report("timeline", 2)
    assert timeline["other_cutoffs"] == others
    assert len(timeline["regardless"]["stranded_models"]) == MODELS * SYSTEMS

    plan = plan_rescue(credential=2)
    assert plan["other_cutoffs"] == others
    assert sum(len(step["rescues"]) for step in plan["steps"]) == MODELS * SYSTEMS


def check_full_quotas():
    fill()
    check_reports()

    plan = plan_rescue()
    assert plan["unrescued"] == []
    assert sum(len(step["rescues"]) for step in plan["steps"]) == MODELS * SYSTEMS
    signed = set()
    for step in plan["steps"]:
        for file in step["files"]:
            assert file["file"] not in signed and signed.issuperset(file["after"])
            signed.add(file["file"])
    assert len(signed) == LEAVES + len(plan["steps"])

    # Each of these models has a step of its own. Model 99's release is also for models 100 to 148.
    shorter = plan_rescue("skip=" + "%2C".join(name("m", n) for n in range(100, 300)) + "&")
    assert len(shorter["steps"]) == len(plan["steps"]) - 200
    assert shorter["unrescued"] == [
        {"model": name("m", model), "system": name("s", system), "reason": "skipped"}
        for model in range(149, 300)
        for system in range(SYSTEMS)
    ]

    check_thefts()


def check_largest_step():
    """Half of the quotas for files and links go to one package, and half to its copy."""
    systems = fill_tables()
    sizes = [(25_000, 0), (24_974, 19), (25, 999), (1, 25)]  # files in each layer, and in each file

    def file_id(layer, number):
        return name("abcd"[layer], number)[:99]  # This leaves room for the suffix.

    for layer, (count, width) in enumerate(sizes):
        def put_file(n):
            contains = [file_id(layer - 1, (n * width + i) % sizes[layer - 1][0]) for i in range(width)]
            call("PUT", f"/files/{file_id(layer, n)}", {"signings": signings(n), "contains": contains}, 201)

        with ThreadPoolExecutor(32) as pool:
            list(pool.map(put_file, range(count)))

    vars(local).clear()  # The server may have closed this thread's idle connection.
    call("PUT", "/models/m", {"name": "Printer", "systems": systems}, 201)
    call("PUT", "/releases/r", {"package": file_id(3, 0), "models": ["m"], "systems": systems}, 201)
    [step] = plan_rescue()["steps"]
    assert len(step["files"]) == FILES // 2

    # With one file too many, none of the step is recorded.
    call("PUT", "/files/extra", {"signings": []}, 201)
    assert b"100,000 files" in record_step(step, 409)
    call("GET", f"/files/{step['files'][0]['file']}2", status=404)
    call("GET", "/releases/r2", status=404)
    call("DELETE", "/files/extra", status=204)

    record_step(step, 201)
    record_step(step, 200)
    assert report("impact?cutoff=2020-01-01")["stranded_models"] == []


for check in [check_full_quotas, check_largest_step]:
    vars(local).clear()
    environment = {**os.environ, "EDITOR_TOKENS": f"ann:{TOKEN}", "DATA": f"data-{check.__name__}"}
    with open("server.log", "a") as log:
        server = subprocess.Popen(os.environ["PROGRAM"], env=environment, stdout=subprocess.PIPE, stderr=log)
    try:
        assert server.stdout.readline(), "the server didn't start"
        check()
    finally:
        server.terminate()
        server.wait()
