"""How the scripts start the built server, and call it as its users."""
import contextlib
import http.cookiejar
import json
import os
import re
import subprocess
import time
import urllib.error
import urllib.request
import uuid

URL = os.environ["URL"]
ADMIN = {"email": "admin@example.com", "password": "a-long-password"}


class Person:
    def __init__(self):
        cookies = urllib.request.HTTPCookieProcessor(http.cookiejar.CookieJar())
        self.browser = urllib.request.build_opener(urllib.request.ProxyHandler({}), cookies)

    def call(self, export, **arguments):
        return self.post(export, "application/json", json.dumps(arguments).encode())

    def post(self, export, content_type, body):
        headers = {
            "Content-Type": content_type,
            "Idempotency-Key": str(uuid.uuid4()),
            "Origin": URL,
        }
        request = urllib.request.Request(f"{URL}/_calls/{export}", body, headers)
        return json.loads(self.browser.open(request, timeout=30).read() or "null")


def refusal_of(attempt):
    """Runs `attempt`, which has to be refused, and returns the reason."""
    try:
        attempt()
    except urllib.error.HTTPError as refusal:
        return json.load(refusal)["message"]
    raise AssertionError("the call wasn't refused")


def wait_for(attempt):
    for _ in range(300):
        with contextlib.suppress(OSError):
            if found := attempt():
                return found
        time.sleep(0.1)
    raise TimeoutError("the server didn't get there in 30 seconds")


@contextlib.contextmanager
def running_server():
    settings = {"ADMIN_EMAIL": ADMIN["email"], "ADMIN_PASSWORD": ADMIN["password"], "SMTP": "log"}
    with open("server.log", "a") as log:
        server = subprocess.Popen([os.environ["PROGRAM"]], env=os.environ | settings, stderr=log)
    try:
        wait_for(lambda: Person().browser.open(f"{URL}/healthz", timeout=5))
        yield
    finally:
        server.terminate()
        server.wait()


def mailed_code(email):
    with open("server.log") as log:
        return re.search(rf'to "{re.escape(email)}".*\n(?:.*\n)*?.*mail: +(\S+)\n', log.read())


def join(number):
    listener = Person()
    details = {"name": f"Listener {number}", "email": f"{number}@example.com", "password": "a-long-password"}
    listener.call("account/join", **details)
    listener.call("account/join", **details, code=wait_for(lambda: mailed_code(details["email"]))[1])
    return listener


def in_three_days():
    return time.strftime("%F", time.gmtime(time.time() + 3 * 86_400))
