#!/usr/bin/env python3
"""Takes the largest case that's allowed through the built server, with and without weights."""
import csv
import http.cookiejar
import json
import os
import re
import subprocess
import time
import urllib.error
import urllib.request
import uuid

URL = os.environ["URL"]
PASSWORD = "a-long-password"
MOST = 999_999_999
LABEL, PROSE = "🏠" * 80, "🏠" * 5_000


def new_client():
    cookies = urllib.request.HTTPCookieProcessor(http.cookiejar.CookieJar())
    opener = urllib.request.build_opener(urllib.request.ProxyHandler({}), cookies)

    def call(export, **arguments):
        headers = {"Content-Type": "application/json", "Origin": URL}
        headers["Idempotency-Key"] = uuid.uuid4().hex
        body = json.dumps(arguments, ensure_ascii=False).encode()
        request = urllib.request.Request(f"{URL}/_calls/{export}", body, headers)
        return json.load(opener.open(request, timeout=30))

    return call


def wait_for_log(pattern):
    for _ in range(300):
        with open("server.log") as log:
            if found := re.search(pattern, log.read()):
                return found
        time.sleep(0.1)
    raise TimeoutError(f"the server never logged {pattern}")


def largest_case():
    differences = [
        {"id": i, "sale_id": i // 25, "feature_id": i % 25, "detail": LABEL, "low": 0, "high": 0}
        for i in range(150)
    ]
    return {
        "title": LABEL,
        "address": LABEL,
        "notes": PROSE,
        "large_error": MOST,
        "features": [{"id": i, "name": LABEL, "detail": LABEL} for i in range(25)],
        "sales": [{"id": i, "address": LABEL, "price": MOST} for i in range(6)],
        "differences": differences,
    }


def downloaded(client, case_id):
    """Returns the cells of each line after the first."""
    file = client("download/case_work", id=case_id)
    assert file["name"] == LABEL[:50] + ".csv" and file["text"].startswith("\ufeffTrainee,")
    return list(csv.reader(file["text"].splitlines(), strict=True))[1:]


def check():
    admin, trainee = new_client(), new_client()
    wait_for_log("listening")
    admin("account/sign_in", email="admin@example.com", password=PASSWORD)
    admin("people/invite", name="Ann", email="ann@example.com", role="trainee")
    trainee("reset/set_password", code=wait_for_log(r"/reset#(\w+)")[1], password=PASSWORD)
    trainee("account/sign_in", email="ann@example.com", password=PASSWORD)

    form = largest_case()
    case_id = admin("authoring/add", form=form)
    admin("authoring/update", id=case_id, change={"was": form, "now": form})
    admin("publishing/publish", seen={"id": case_id, "revision": 2}, deadline=None)

    assignment = trainee("practice/open", id=case_id)["working"]
    entries = [{"id": i, "amount": MOST if i % 2 else -MOST} for i in range(150)]
    change = {"was": assignment["worksheet"], "now": {"entries": entries, "reasoning": PROSE}}
    trainee("practice/hand_in", id=case_id, seen=assignment["sheet"], change=change)

    marking = admin("review/results", id=case_id)["attempts"][0]["marking"]
    assert marking["value"] == MOST and marking["score"] == 150 * MOST, marking
    assert marking["verdict"] == "wrong_reasons" and marking["cancels"], marking
    lines = downloaded(admin, case_id)
    for line, entry in zip(lines[:-1], entries, strict=True):
        amount = str(entry["amount"])
        assert line == ["Ann", LABEL, LABEL, amount, "0", "0", amount, "", "", ""], line
    assert lines[-1][3:9] == [str(MOST)] * 3 + ["0", str(150 * MOST), ""], lines[-1]
    check_copy(admin, case_id)
    check_weights(admin, trainee)


def check_copy(admin, original_id):
    copy_id = admin("authoring/duplicate", id=original_id)
    shared = admin("review/overview", id=copy_id)["shared"]
    assert shared == {"titles": [LABEL], "difference_ids": list(range(150)), "sale_ids": []}, shared
    try:
        admin("publishing/publish", seen={"id": copy_id, "revision": 1}, deadline=None)
    except urllib.error.HTTPError as refusal:
        assert b"ranges in common" in refusal.read()
    else:
        raise AssertionError("the copy was published with its original's ranges")

    was, now = admin("authoring/draft", id=copy_id), largest_case()
    for difference in now["differences"]:
        difference["high"] = MOST
    admin("authoring/update", id=copy_id, change={"was": was, "now": now})
    admin("publishing/publish", seen={"id": copy_id, "revision": 2}, deadline=None)


def check_weights(admin, trainee):
    form = largest_case() | {"asks_for_weights": True}
    for sale in form["sales"]:
        sale.update(low=0, high=100 if sale["id"] else 99)
    for difference in form["differences"]:
        difference.update(low=-MOST, high=MOST)
    case_id = admin("authoring/add", form=form)
    admin("publishing/publish", seen={"id": case_id, "revision": 1}, deadline=None)

    assignment = trainee("practice/open", id=case_id)["working"]
    blank = assignment["worksheet"]
    work = {"entries": [{"id": i, "amount": MOST} for i in range(150)], "reasoning": PROSE}
    for refused in [101, -1, 33.5]:
        change = {"was": blank, "now": work | {"weights": [{"id": 0, "weight": refused}]}}
        try:
            trainee("practice/save", id=case_id, change=change)
        except urllib.error.HTTPError as refusal:
            assert refusal.code == 400, refusal
        else:
            raise AssertionError(f"a weight of {refused} was saved")

    work["weights"] = [{"id": i, "weight": 0 if i else 100} for i in range(6)]
    trainee("practice/save", id=case_id, change={"was": blank, "now": work})
    lines = downloaded(trainee, case_id)
    assert len(lines) == 157 and all(line[4:] == [""] * 6 for line in lines)
    assert lines[-1][3] == str(26 * MOST) and downloaded(admin, case_id) == [], lines[-1]
    change = {"was": work, "now": work}
    trainee("practice/hand_in", id=case_id, seen=assignment["sheet"], change=change)

    marking = admin("review/results", id=case_id)["attempts"][0]["marking"]
    assert marking["value"] == marking["highest"] == 26 * MOST, marking
    assert marking["lowest"] == -24 * MOST and marking["score"] == 0, marking
    assert marking["weighting_score"] == 1 and marking["verdict"] == "believable", marking
    lines = downloaded(trainee, case_id)
    assert len(lines) == 157 and lines == downloaded(admin, case_id)
    assert lines[-1][3:9] == [str(n) for n in [26 * MOST, -24 * MOST, 26 * MOST, 0, 0, 1]], lines[-1]
    shared = admin("review/overview", id=admin("authoring/duplicate", id=case_id))["shared"]
    assert shared["sale_ids"] == list(range(6)), shared


settings = {"ADMIN_EMAIL": "admin@example.com", "ADMIN_PASSWORD": PASSWORD, "SMTP": "log"}
with open("server.log", "w") as output:
    server = subprocess.Popen(
        [os.environ["PROGRAM"]], env=os.environ | settings, stdout=output, stderr=output
    )
try:
    check()
finally:
    server.terminate()
    server.wait()
