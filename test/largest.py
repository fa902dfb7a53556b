"""500 apartments share 40 repairs at the highest price. One neighbor covers the last, and then
everyone else pays late, as much as an apartment can. One of those is voided, and goes back in as a
correction. Then the price is revised down and up, which deducts a repayment, and the contractor is
paid in full. The first neighbor's payment is moved away and back, 500 times in all. Last, one
apartment pays 1,000 pounds of surplus a pound at a time, which voids then take."""
import contextlib, http.client, json, os, socket, subprocess, sys, tempfile, time, uuid

PRICE = 50_000_000
BALANCE = ("repair_id", "apartment_id", "share", "paid", "returned", "surplus", "surplus_returned",
           "deducted", "changes")
EMAIL, PASSWORD = "hoda@example.com", "a-long-test-password"


class Treasurer:
    def __init__(self, port):
        self.port, self.cookie = port, ""
        self.call("account/sign_in", email=EMAIL, password=PASSWORD)

    def call(self, name, **arguments):
        headers = {
            "content-type": "application/json",
            "origin": f"http://127.0.0.1:{self.port}",
            "cookie": self.cookie,
            "idempotency-key": str(uuid.uuid4()),
        }
        connection = http.client.HTTPConnection("127.0.0.1", self.port, timeout=60)
        with contextlib.closing(connection):
            connection.request("POST", f"/_calls/{name}", json.dumps(arguments), headers)
            reply = connection.getresponse()
            body = reply.read()
        assert reply.status == 200, (name, reply.status, body)
        self.cookie = reply.getheader("set-cookie", self.cookie).split(";")[0]
        return json.loads(body)

    def timed(self, name, **arguments):
        start = time.monotonic()
        result = self.call(name, **arguments)
        print(f"{name}: {time.monotonic() - start:.3f} s")
        return result

    def accounts(self, repair_id):
        return [flattened(row) for row in self.timed("ledger/accounts", repair_id=repair_id)]


def flattened(holder):
    return holder["account"] | {"changes": holder["changes"]}


def entry(account, amount, direction="received", is_correction=False):
    seen = {key: account[key] for key in BALANCE}
    money = {"amount": amount, "method": "cash", "note": "", "is_correction": is_correction}
    return {"_form_id": "", "seen": seen, "direction": direction, "money": money}


@contextlib.contextmanager
def serving(folder):
    with socket.socket() as probe:
        probe.bind(("127.0.0.1", 0))
        port = probe.getsockname()[1]
    settings = {"PORT": str(port), "DATA": folder, "ADMIN_EMAIL": EMAIL, "ADMIN_PASSWORD": PASSWORD}
    server = subprocess.Popen([sys.argv[1]], env=os.environ | settings, stderr=subprocess.DEVNULL)
    try:
        for _ in range(600):
            with contextlib.suppress(OSError), socket.create_connection(("127.0.0.1", port)):
                break
            time.sleep(0.05)
        yield Treasurer(port)
    finally:
        server.terminate()
        server.wait()


with tempfile.TemporaryDirectory() as parent:
    folder = os.path.join(parent, "data")
    with serving(folder) as hoda:
        hoda.timed("apartments/add_floors", lowest=11, highest=60, per_floor=10)
        for number in range(40):
            details = {"title": f"Repair {number}", "description": "", "work": "elevator", "price": PRICE}
            last = hoda.call("repairs/add", details=details)
        first, *latecomers = hoda.accounts(last)
        for account in [first, *latecomers]:
            hoda.call("ledger/record", **entry(account, PRICE))

    with serving(folder) as hoda:
        assert hoda.accounts(last)[0]["ready"] == PRICE - first["share"]
        assert len(hoda.timed("ledger/of_repair", repair_id=last)) == 500
        assert [it["stage"] for it in hoda.timed("repairs/list")] == ["funded"] + ["collecting"] * 39
        assert sum(it["total"] for it in hoda.timed("unpaid/list")["owing"]) == 39 * PRICE
        assert sum(it["total"] for it in hoda.call("unpaid/list")["to_repay"]) == 499 * PRICE

        newest = hoda.call("ledger/of_repair", repair_id=last)[0]
        hoda.timed("ledger/void", repair_id=last, entry_id=newest["id"], reason="A slip")
        _, second, *_, top = hoda.accounts(last)
        hoda.timed("ledger/record", **entry(top, PRICE, is_correction=True))
        hoda.timed("ledger/record", **entry(second, second["surplus"], "surplus_handed_back"))
        _, second, *_, top = hoda.accounts(last)
        assert (second["surplus_ready"], top["ready"]) == (0, PRICE - top["share"])

        def revise(old, new, count):
            seen = {"repair_id": last, "price": old, "revisions": count}
            hoda.timed("revisions/revise", seen=seen, bill={"price": new, "reason": "x" * 200})

        revise(PRICE, 1, 0)
        first = hoda.accounts(last)[0]
        assert (first["share"], first["ready"]) == (0, PRICE)
        hoda.call("ledger/record", **entry(first, PRICE, "handed_back"))
        revise(1, PRICE, 1)
        first = hoda.accounts(last)[0]
        assert (first["paid"], first["deducted"]) == (0, PRICE)
        repayment = hoda.call("ledger/of_repair", repair_id=last)[0]
        hoda.timed("ledger/void", repair_id=last, entry_id=repayment["id"], reason="A slip")

        for count in range(500):
            seen = {"repair_id": last, "changes": count}
            payment = {"contractor": "x" * 100, "amount": PRICE // 500, "method": "cash", "note": "x" * 1000}
            send = hoda.timed if count == 499 else hoda.call
            send("contractor/record", _form_id="", seen=seen, flow="paid", payment=payment)

    with serving(folder) as hoda:
        assert len(hoda.timed("revisions/list", repair_id=last)) == 2
        assert hoda.timed("repairs/one", id=last)["summary"]["totals"]["left_to_spend"] == 0
        assert hoda.timed("cash/to_hold")["total"] == 499 * PRICE - second["surplus"]

        # The top apartment's payment is voided to make room for the one that's moved.
        correction = next(it for it in hoda.call("ledger/of_repair", repair_id=last) if it["is_correction"])
        hoda.call("ledger/void", repair_id=last, entry_id=correction["id"], reason="A slip")
        first, *_, top = hoda.accounts(last)
        moving = hoda.call("ledger/of_repair", repair_id=last)[-1]
        for count in range(500):
            accounts = hoda.call("ledger/accounts", repair_id=last)
            seen = entry(flattened(accounts[0 if count % 2 else -1]), PRICE)["seen"]
            send = hoda.timed if count == 499 else hoda.call
            send("ledger/move", _form_id="", entry_id=moving["id"], seen=seen)
            moving = send("ledger/of_repair", repair_id=last)[0]
        assert (moving["moved_from"]["number"], moving["number"]) == (top["number"], first["number"])
        assert hoda.call("cash/to_hold")["total"] == 498 * PRICE - second["surplus"]

        newest = hoda.timed("contractor/receipts", repair_id=last)[0]
        hoda.timed("contractor/void", repair_id=last, entry_id=newest["id"], reason="A slip")

        other = hoda.call("repairs/list")[1]["id"]
        hoda.call("ledger/record", **entry(hoda.accounts(other)[0], PRICE))
        payer = hoda.accounts(other)[1]
        hoda.call("ledger/record", **entry(payer, payer["share"]))
        for count in range(1000):
            seen = payer | {"paid": payer["share"], "surplus": count, "changes": count + 1}
            send = hoda.timed if count == 999 else hoda.call
            send("ledger/record", **entry(seen, 1))
        *_, oldest_pound, share, _ = hoda.call("ledger/of_repair", repair_id=other)
        for line, surplus in [(oldest_pound, 999), (share, 0)]:
            hoda.timed("ledger/void", repair_id=other, entry_id=line["id"], reason="A slip")
            assert hoda.accounts(other)[1]["surplus"] == surplus
        assert hoda.accounts(other)[1]["paid"] == 999
