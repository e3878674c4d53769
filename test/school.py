# Starts the built server for the scripts in this folder, and calls it as the page would.
import contextlib, http.client, json, os, pathlib, re, shutil, subprocess, time, uuid, zipfile

port = int(os.environ["PORT"])
password = "a-password"
settings = {
    "ADMIN_EMAIL": "admin@example.com",  # The old data folders have their head coach at this address.
    "ADMIN_PASSWORD": password,
    "DATA": "data",
    "SMTP": "log",  # Each mail goes to the server's log.
}


class Client:
    def __init__(self):
        self.headers = {"Content-Type": "application/json", "Origin": f"http://127.0.0.1:{port}"}

    def post(self, export, **arguments):
        body = json.dumps(arguments, ensure_ascii=False).encode()
        key = {"Idempotency-Key": str(uuid.uuid4())}
        with contextlib.closing(http.client.HTTPConnection("127.0.0.1", port, timeout=60)) as line:
            line.request("POST", f"/_calls/{export}", body, self.headers | key)
            reply = line.getresponse()
            if cookie := reply.getheader("Set-Cookie"):
                self.headers["Cookie"] = cookie.split(";")[0]
            return reply.status, json.loads(reply.read())

    def call(self, export, **arguments):
        status, result = self.post(export, **arguments)
        assert status == 200, f"{export} got {status}: {result}"
        return result

    def speech(self):
        return self.call("home/overview")["speech"]

    # The titles in a speaker's speech, its laughter points and its running time.
    def figures(self):
        speech = self.speech()
        return [joke["title"] for joke in speech["running_order"]], speech["laughter"] / 2, speech["seconds"]


def wait_for(attempt):
    for _ in range(3000):
        with contextlib.suppress(ConnectionRefusedError):
            if result := attempt():
                return result
        time.sleep(0.02)
    raise TimeoutError("the server didn't start, or didn't send a mail")


def signed_in(name):
    person = Client()
    person.call("account/sign_in", email=f"{name}@example.com", password=password)
    return person


def invited(coach, name):
    with open("server.log") as log:
        log.seek(0, os.SEEK_END)
        coach.call("people/invite", name=name, email=f"{name}@example.com", role="speaker")
        code = wait_for(lambda: re.search(r"/reset#([\w.-]+)", log.read()))[1]
    Client().call("reset/set_password", code=code, password=password)
    return signed_in(name)


# Gives the head coach.
@contextlib.contextmanager
def serving():
    with open("server.log", "w") as log:
        server = subprocess.Popen([os.environ["PROGRAM"]], env=os.environ | settings, stderr=log)
    try:
        yield wait_for(lambda: signed_in("admin"))
    finally:
        server.terminate()
        server.wait()


# Serves a fresh copy of the data folder that's zipped beside `script`, under its name. Gives Ann.
@contextlib.contextmanager
def serving_old_data(script):
    shutil.rmtree(settings["DATA"], ignore_errors=True)
    with zipfile.ZipFile(pathlib.Path(script).with_suffix(".zip")) as folder:
        folder.extractall()
    with serving():
        yield signed_in("ann")
