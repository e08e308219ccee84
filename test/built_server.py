"""What the scripts share: starting a built server, and calling it as its managing editor."""
import http.client
import json
import os
import subprocess
import time

LOGIN = {"email": "admin@example.com", "password": "a-long-test-password"}
FIRST_START = {"ADMIN_EMAIL": LOGIN["email"], "ADMIN_PASSWORD": LOGIN["password"]}
headers = {"content-type": "application/json", "origin": os.environ["URL"].rstrip("/")}


def call(export, **arguments):
    connection = http.client.HTTPConnection("127.0.0.1", int(os.environ["PORT"]), timeout=60)
    connection.request("POST", f"/_calls/{export}", json.dumps(arguments), headers)
    reply = connection.getresponse()
    body = reply.read()
    assert reply.status == 200, (export, reply.status, body)
    for cookie in reply.headers.get_all("set-cookie", []):
        if cookie.startswith("s="):
            headers["cookie"] = cookie.split(";")[0]
    return json.loads(body)


def sign_in_when_up():
    for _ in range(600):
        try:
            return call("account/sign_in", **LOGIN)
        except ConnectionError:
            time.sleep(0.1)
    raise SystemExit("The server didn't start.")


def with_server(work, program=os.environ["PROGRAM"], settings=FIRST_START):
    server = subprocess.Popen([program], env=os.environ | settings)
    try:
        sign_in_when_up()
        return work()
    finally:
        server.kill()
        server.wait()
