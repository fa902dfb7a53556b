"""500 apartments share 40 repairs at the highest price. One neighbor covers the last, and then
everyone else pays late, as much as an apartment can. One of those is voided, and goes back in as a
correction."""
import contextlib, http.client, json, os, socket, subprocess, sys, tempfile, time, uuid

PRICE = 50_000_000
BALANCE = ("repair_id", "apartment_id", "share", "paid", "returned", "surplus", "surplus_returned",
           "deducted")
EMAIL, PASSWORD = "hoda@example.com", "a-long-test-password"


class Treasurer:
    def __init__(self, port):
        self.port, self.cookie = port, ""
        self.call("account/sign_in", email=EMAIL, password=PASSWORD)

    def call(self, name, **arguments):
        headers = {
            "content-type": "application/json",
            "origin": f"http://127.0.0.1:{self.port}",
            "cookie": self.cookie,
            "idempotency-key": str(uuid.uuid4()),
        }
        connection = http.client.HTTPConnection("127.0.0.1", self.port, timeout=60)
        with contextlib.closing(connection):
            connection.request("POST", f"/_calls/{name}", json.dumps(arguments), headers)
            reply = connection.getresponse()
            body = reply.read()
        assert reply.status == 200, (name, reply.status, body)
        self.cookie = reply.getheader("set-cookie", self.cookie).split(";")[0]
        return json.loads(body)

    def timed(self, name, **arguments):
        start = time.monotonic()
        result = self.call(name, **arguments)
        print(f"{name}: {time.monotonic() - start:.3f} s")
        return result

    def accounts(self, repair_id):
        return [row["account"] for row in self.timed("ledger/accounts", repair_id=repair_id)]


def entry(account, amount, direction="received", is_correction=False):
    seen = {key: account[key] for key in BALANCE}
    money = {"amount": amount, "method": "cash", "note": "", "is_correction": is_correction}
    return {"seen": seen, "direction": direction, "money": money}


@contextlib.contextmanager
def serving(folder):
    with socket.socket() as probe:
        probe.bind(("127.0.0.1", 0))
        port = probe.getsockname()[1]
    settings = {"PORT": str(port), "DATA": folder, "ADMIN_EMAIL": EMAIL, "ADMIN_PASSWORD": PASSWORD}
    server = subprocess.Popen([sys.argv[1]], env=os.environ | settings, stderr=subprocess.DEVNULL)
    try:
        for _ in range(600):
            with contextlib.suppress(OSError), socket.create_connection(("127.0.0.1", port)):
                break
            time.sleep(0.05)
        yield Treasurer(port)
    finally:
        server.terminate()
        server.wait()


with tempfile.TemporaryDirectory() as parent:
    folder = os.path.join(parent, "data")
    with serving(folder) as hoda:
        hoda.timed("apartments/add_floors", lowest=11, highest=60, per_floor=10)
        for number in range(40):
            details = {"title": f"Repair {number}", "description": "", "work": "elevator", "price": PRICE}
            last = hoda.call("repairs/add", details=details)
        first, *latecomers = hoda.accounts(last)
        for account in [first, *latecomers]:
            hoda.call("ledger/record", **entry(account, PRICE))

    with serving(folder) as hoda:
        assert hoda.accounts(last)[0]["ready"] == PRICE - first["share"]
        assert len(hoda.timed("ledger/of_repair", repair_id=last)) == 500
        assert [it["stage"] for it in hoda.timed("repairs/list")] == ["funded"] + ["collecting"] * 39
        assert sum(it["total"] for it in hoda.timed("unpaid/list")["owing"]) == 39 * PRICE
        assert sum(it["total"] for it in hoda.call("unpaid/list")["to_repay"]) == 499 * PRICE

        newest = hoda.call("ledger/of_repair", repair_id=last)[0]
        hoda.timed("ledger/void", repair_id=last, entry_id=newest["id"], reason="A slip")
        _, second, *_, top = hoda.accounts(last)
        hoda.timed("ledger/record", **entry(top, PRICE, is_correction=True))
        hoda.timed("ledger/record", **entry(second, second["surplus"], "surplus_handed_back"))
        _, second, *_, top = hoda.accounts(last)
        assert (second["surplus_ready"], top["ready"]) == (0, PRICE - top["share"])
