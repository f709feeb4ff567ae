"""What the scripts that call the built server share."""
import http.cookiejar
import json
import os
import re
import subprocess
import time
import urllib.request

URL = os.environ["URL"]
PASSWORD = "a-long-password"
STEP_MAIL = "There's a pair of spikes for you"


class Person:
    def __init__(self):
        cookies = urllib.request.HTTPCookieProcessor(http.cookiejar.CookieJar())
        self.opener = urllib.request.build_opener(urllib.request.ProxyHandler({}), cookies)

    def call(self, path, **arguments):
        headers = {"content-type": "application/json", "origin": URL}
        body = json.dumps(arguments).encode()
        request = urllib.request.Request(f"{URL}/_calls/{path}", body, headers)
        with self.opener.open(request, timeout=60) as reply:
            return json.loads(reply.read() or "null")


def eventually(find):
    deadline = time.monotonic() + 60
    while not (found := find()):
        assert time.monotonic() < deadline, "the server didn't get there in a minute"
        time.sleep(0.05)
    return found


def is_serving():
    try:
        return Person().opener.open(f"{URL}/healthz").status == 200
    except OSError:
        return False


def count_mail(subject):
    with open("server.log") as log:
        return log.read().count(f"{subject}.")


def handover_mail_to(name):
    with open("server.log") as log:
        return re.findall(f'to "{name}@example.com": "(Your handover.*?)"', log.read())


def signed_in(name):
    person = Person()
    person.call("account/sign_in", email=f"{name}@example.com", password=PASSWORD)
    return person


def run(play):
    settings = {"ADMIN_EMAIL": "coach@example.com", "ADMIN_PASSWORD": PASSWORD, "SMTP": "log"}
    with open("server.log", "w") as log:
        server = subprocess.Popen([os.environ["PROGRAM"]], env=os.environ | settings, stdout=log, stderr=log)
        try:
            eventually(is_serving)
            play()
        finally:
            server.terminate()
            server.wait()
