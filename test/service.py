"""What the scripts share: starting the built program, and calling it."""
import contextlib
import decimal
import http.client
import json
import os
import subprocess
import time

ADMIN = "the-admin-token-for-scripts"
PORT = int(os.environ["PORT"])


def call(token, method, path, body=None, port=PORT):
    connection = http.client.HTTPConnection("127.0.0.1", port, timeout=300)
    with contextlib.closing(connection):
        headers = {"authorization": f"Bearer {token}", "content-type": "application/json"}
        connection.request(method, path, None if body is None else json.dumps(body), headers)
        reply = connection.getresponse()
        return reply.status, json.loads(reply.read() or "null", parse_float=decimal.Decimal)


def ok(token, method, path, body=None, port=PORT):
    status, reply = call(token, method, path, body, port)
    assert status < 300, (method, path, status, reply)
    return reply


@contextlib.contextmanager
def server(port=PORT):
    settings = {**os.environ, "PORT": str(port), "ADMIN_TOKEN": ADMIN}
    with open(f"server-{port}.log", "w") as log:
        process = subprocess.Popen([os.environ["PROGRAM"]], env=settings, stdout=log, stderr=log)
    try:
        for _ in range(600):
            assert process.poll() is None, open(f"server-{port}.log").read()
            with contextlib.suppress(ConnectionError):
                if call(ADMIN, "GET", "/companies", port=port)[0] == 200:
                    break
            time.sleep(0.1)
        yield process
    finally:
        process.terminate()
        process.wait()


def add_company(code):
    """Returns the token of the company's accountant."""
    ok(ADMIN, "PUT", f"/companies/{code}", {"name": code})
    account = ok(ADMIN, "POST", "/accounts", {"name": code, "role": "accountant", "company": code})
    return ok(ADMIN, "POST", f"/accounts/{account['id']}/token")["token"]


def entry(kind, date, quantity, item="PUMP", **more):
    return {"type": kind, "date": date, "item": item, "quantity": quantity, **more}


def record(token, body):
    """Returns the new entry's id."""
    return ok(token, "POST", "/entries", body)["id"]


def profit(date):
    return ok(ADMIN, "GET", f"/profit-in-stock?period_end={date}")["total"]
