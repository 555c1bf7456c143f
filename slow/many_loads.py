#!/usr/bin/env python3
# Times the built server with many loads ready, then away, then to recall.
#
#     stet build && slow/many_loads.py tmp/main [LOADS]
import http.client, json, os, socket, subprocess, sys, tempfile, time, uuid

program, count = sys.argv[1], int(sys.argv[2]) if len(sys.argv) > 2 else 20_000
with socket.socket() as probe:
    probe.bind(("127.0.0.1", 0))
    port = probe.getsockname()[1]
link, headers = http.client.HTTPConnection("127.0.0.1", port), {"Content-Type": "application/json"}


def call(name, **arguments):
    link.request("POST", f"/_calls/{name}", json.dumps(arguments), {**headers, "Idempotency-Key": str(uuid.uuid4())})
    reply = link.getresponse()
    body = reply.read()
    assert reply.status < 300, (name, reply.status, body)
    if cookie := reply.getheader("Set-Cookie"):
        headers["Cookie"] = cookie.split(";")[0]
    return json.loads(body or "null")


def timed(name, **arguments):
    start = time.monotonic()
    result = call(name, **arguments)
    print(f"  {name:28}{(time.monotonic() - start) * 1000:6.0f} ms")
    return result


def linen(number):
    return {"customer": f"Hôtel {number % 40}", "kind": "towels", "weight": 50.0}


def time_screens(title, ready, to_recall):
    print(title)
    shelf = timed("ready/shelf", chosen="", page=1, page_size=10)
    assert shelf["total"] == sum(stock["amount"]["loads"] for stock in shelf["stocks"]) == ready
    assert timed("recalls/amount")["loads"] == len(timed("recalls/all")) == to_recall
    for name in ["deliveries/list", "holds/held", "board/compartments"]:
        timed(name)


def run():
    call("account/sign_in", email="lena@example.com", password="a-long-password")
    for number in range(1, count + 13):
        call("loads/record", load=linen(number))
    time_screens(f"{count} loads ready", count, 0)

    for first in range(1, 41):
        ticks = [{"number": number, "linen": linen(number)} for number in range(first, count + 1, 40)]
        (timed if first == 40 else call)("sending/send", ticks=ticks, note="")
    time_screens(f"{count} loads away", 0, 0)
    timed("deliveries/open", number=1)
    timed("sending/mark_returned", load=1, delivery=1, reason="Ticked by mistake")
    timed("rewashing/order", number=2, reason="é" * 300)

    since = {"start": call("load_file/open", number=1)["load"]["at"]}
    call("faults/record", report={"compartment": 1, "kind": "dosing", "description": "Dry", "during": since})
    time_screens("A fault that touched them all", 0, count - 1)
    assert len(timed("tracing/fault_file", number=1)["recalls"]) == count - 1
    for load in [2, 3]:  # One is already waiting, and the other is held.
        shown = timed("holds/reports_holding", load=load)
        timed("sending/mark_returned", load=load, delivery=load, reason="é" * 300, wash_again=True, shown=shown)
    assert [load["number"] for load in timed("rewashing/waiting")] == [2, 3]


with tempfile.TemporaryDirectory() as folder:
    settings = {"DATA": f"{folder}/data", "PORT": str(port), "HOST": "127.0.0.1",
                "ADMIN_EMAIL": "lena@example.com", "ADMIN_PASSWORD": "a-long-password"}
    with open(f"{folder}/log", "w") as log:
        server = subprocess.Popen([program], env={**os.environ, **settings}, stdout=log, stderr=log)
    try:
        time.sleep(2)
        run()
    finally:
        server.terminate()
        server.wait()
