#!/usr/bin/env python3
# Fills one account with the largest jokes that the built server takes, and checks that the coaches'
# screens, which read everyone's jokes, still fit in a request's memory.
import http.client, json, os, subprocess, time, uuid

port = int(os.environ["PORT"])
login = {"email": "admin@example.com", "password": "a-password"}
settings = {"ADMIN_EMAIL": login["email"], "ADMIN_PASSWORD": login["password"], "DATA": "data"}
connection = http.client.HTTPConnection("127.0.0.1", port, timeout=60)
headers = {"Content-Type": "application/json", "Origin": f"http://127.0.0.1:{port}"}


def post(export, **arguments):
    body = json.dumps(arguments, ensure_ascii=False).encode()
    key = {"Idempotency-Key": str(uuid.uuid4())}
    connection.request("POST", f"/_calls/{export}", body, headers | key)
    reply = connection.getresponse()
    if cookie := reply.getheader("Set-Cookie"):
        headers["Cookie"] = cookie.split(";")[0]
    return reply.status, json.loads(reply.read())


def call(export, **arguments):
    status, result = post(export, **arguments)
    assert status == 200, f"{export} got {status}: {result}"
    return result


def wait_for_server():
    for _ in range(600):
        try:
            return connection.connect()
        except ConnectionRefusedError:
            time.sleep(0.1)
    raise TimeoutError("the server didn't start")


def largest_wording(place, number):
    return {"title": "Tram", "words": "🎭" * 2995 + f"{place:03}{number:02}", "seconds": 1}


def write_largest_joke(place):
    joke = call("jokes/add", details=largest_wording(place, 0))

    # With no limit, 80 wordings of each joke would be more than a request may hold.
    for number in range(1, 80):
        typed = {"was": largest_wording(place, number - 1), "now": largest_wording(place, number)}
        status, result = post("jokes/change", id=joke, typed=typed)
        if status != 200:
            assert "as a new joke" in result["message"], result
            break
    return joke


with open("server.log", "w") as log:
    server = subprocess.Popen([os.environ["PROGRAM"]], env=os.environ | settings, stderr=log)
try:
    wait_for_server()
    call("account/sign_in", **login)
    tryout = call("tryouts/plan", details={"day": "2027-01-01", "starts": "19:11", "room": "Saal"})
    for place in range(300):
        call("lineups/enter", tryout_id=tryout, joke_id=write_largest_joke(place))
    call("home/overview")
    assert len(call("lineups/sheet", tryout_id=tryout)["acts"][0]["turns"]) == 300
finally:
    server.terminate()
    server.wait()
