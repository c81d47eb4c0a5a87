#!/usr/bin/env python3
# Runs the built server with the largest herd: 1,000 horses in 50 bands, with a month of fixes. It
# checks the report, with the horses free, on 100 pastures and then with spare collars, and that it
# survives a kill. Then a second herd, with some new collars, scatters far outside its range.
#
# FIXES_A_DAY may be up to 48, the most that a collar may send.
import hashlib, hmac, os, socket, subprocess, time

PORT = int(os.environ["PORT"])
FIXES_A_DAY = int(os.environ.get("FIXES_A_DAY", "2"))
TOKEN, KEY = "family-token-for-tests", "gateway-key-for-tests"
HORSES, BAND_SIZE, STRAY, SILENT = 1000, 20, 7, 30
COLLARS = [f"c{horse}".ljust(32, "-") for horse in range(HORSES + 1)]
SPARES = [f"s{horse}".ljust(32, "-") for horse in range(HORSES)]
PASTURES = [f"p{number}".ljust(80, "-") for number in range(101)]


def start(*flags):
    server = subprocess.Popen(
        [os.environ["PROGRAM"], "--listen", f"127.0.0.1:{PORT}", *flags],
        env={**os.environ, "FAMILY_TOKEN": TOKEN, "GATEWAY_KEY": KEY},
        stdout=subprocess.PIPE,
    )
    assert server.stdout.readline().startswith(b"listening")
    return server


def ask(*commands):
    with socket.create_connection(("127.0.0.1", PORT), timeout=120) as connection:
        connection.sendall("\n".join([f"HELLO {TOKEN}", *commands, ""]).encode())
        lines = connection.makefile(encoding="utf-8")
        replies = []
        for _ in range(len(commands) + 1):
            reply = []
            while line := lines.readline().rstrip("\n"):
                reply.append(line)
            replies.append(reply)
        return replies[1:]


# Sends each fix until it's acknowledged, as a gateway does.
def send_fixes(gateway, fixes):
    waiting = {f"OK {collar} {at}\n".encode(): f"FIX {collar} {at} {place}" for collar, at, place in fixes}
    for _ in range(30):
        for message in waiting.values():
            signature = hmac.new(KEY.encode(), message.encode(), hashlib.sha256).hexdigest()
            gateway.send(f"{message} {signature}".encode())
        try:
            while waiting:
                reply = gateway.recv(256)
                assert reply.startswith(b"OK "), reply
                waiting.pop(reply, None)
            return
        except socket.timeout:
            pass
    raise AssertionError("the fixes were never acknowledged")


# A horse's place that many seconds ago, or None if its collar sent nothing.
def in_bands(horse, age):
    if horse == SILENT and age <= 3 * 86400:
        return None
    north = 47.2 if horse == STRAY and age < 2 * 86400 else 47 + horse % BAND_SIZE * 0.0002
    return f"{north:.4f} {100 + horse // BAND_SIZE * 0.2:.4f}"


# One band until a day ago, and then each horse is 1.2 km from the next. The last 100 collars are new.
def scattered(horse, age):
    if age > 86400:
        return "47 100" if horse < 900 else None
    return "46.6 100" if horse == STRAY else f"{47.4 + horse // 32 * 0.011:.4f} {100 + horse % 32 * 0.016:.4f}"


def send_month(place_of):
    gateway = socket.socket(socket.AF_INET, socket.SOCK_DGRAM)
    gateway.connect(("127.0.0.1", PORT))
    gateway.settimeout(2)
    now = int(time.time())
    for turn in reversed(range(30 * FIXES_A_DAY - FIXES_A_DAY // 2)):
        age = 3600 + turn * 86400 // FIXES_A_DAY
        fixes = [(COLLARS[horse], now - age, place) for horse in range(HORSES) if (place := place_of(horse, age))]
        for first in range(0, len(fixes), 100):
            send_fixes(gateway, fixes[first : first + 100])


def timed(name, work):
    began = time.monotonic()
    result = work()
    print(f"{name}: {time.monotonic() - began:.1f} s")
    return result


server = start()
try:
    added = ask(*(f"ADD {COLLARS[horse]} horse {horse}" for horse in range(HORSES + 1)))
    assert added == [["OK"]] * HORSES + [["ERR herd_full"]]
    timed("fixes", lambda: send_month(in_bands))

    [report] = timed("REPORT", lambda: ask("REPORT"))
    assert report[0] == "999 of 1,000 horses heard, 1 to fetch.", report
    assert report[1].startswith("Begin with horse 7, at 47.2000,100.0000, 1 h ago."), report
    assert report[2].startswith("Stray: horse 7, 22 km north of band "), report
    assert report[3:] == ["Unheard: horse 30, last at 47.0020,100.2000, 3 days ago."], report

    [bands] = timed("BANDS", lambda: ask("BANDS"))
    assert len(bands) == 52 and sum(line.count("horse ") for line in bands) == HORSES, bands

    # Each of the first 50 pastures lies around a band, and the rest are far from every horse.
    named = ask(*(f"PASTURE {name} 47 {100 + number * 0.2:.1f} 5" for number, name in enumerate(PASTURES)))
    assert named == [["OK"]] * 100 + [["ERR pastures_full"]]
    everyone = " ".join(COLLARS[:HORSES])
    assert timed("KEEP", lambda: ask(f"KEEP {PASTURES[99]} {everyone}")) == [["OK"]]
    [loose] = timed("REPORT, all loose", lambda: ask("REPORT"))
    assert loose[0] == "999 of 1,000 horses heard, 999 to fetch.", loose
    assert len(loose) == 54 and all(line.startswith("Loose: ") for line in loose[2:53]), loose
    assert sum(line.count("horse ") for line in loose[2:53]) == 999, loose
    assert loose[53] == report[3] + " It was loose.", loose
    assert timed("FREE", lambda: ask(f"FREE {everyone}")) == [["OK"]]
    assert ask("REPORT") == [report]

    for number, first in enumerate(range(0, HORSES, BAND_SIZE)):
        assert ask(f"KEEP {PASTURES[number]} {' '.join(COLLARS[first : first + BAND_SIZE])}") == [["OK"]]
    [kept] = timed("REPORT, all kept", lambda: ask("REPORT"))
    stray_as_loose = f"Loose: horse 7, 22 km north of {PASTURES[0]}, at 47.2000,100.0000, 1 h ago."
    assert kept == [report[0], report[1], stray_as_loose, report[3]], kept
    [pastures] = timed("PASTURES", lambda: ask("PASTURES"))
    assert [line.count("horse ") for line in pastures] == [BAND_SIZE] * 50 + [0] * 50, pastures

    # The herd is full, but every horse can get a spare. They sort as the old collars did.
    assert ask(f"ADD {SPARES[0]} Alag") == [["ERR herd_full"]]
    changes = [f"REPLACE {worn} {spare}" for worn, spare in zip(COLLARS, SPARES)]
    assert timed("REPLACE, every collar", lambda: ask(*changes)) == [["OK"]] * HORSES
    assert timed("REPORT, all spares", lambda: ask("REPORT")) == [kept]

    # No other user of the machine can read where the horses are.
    saved = [os.path.join(folder, name) for folder, _, names in os.walk("data") for name in names]
    assert saved and all(os.stat(path).st_mode & 0o077 == 0 for path in saved), saved

    server.kill()
    server.wait()
    server = timed("restart", start)
    assert ask("REPORT", "BANDS", "PASTURES") == [kept, bands, pastures]
    assert ask(f"FREE {COLLARS[0]}", f"FREE {' '.join(SPARES)}") == [["ERR unknown_collar"], ["OK"]]

    server.terminate()
    assert server.wait(30) == 0

    server = start("--data", "scattered")
    assert ask(*(f"ADD {COLLARS[horse]} horse {horse}" for horse in range(HORSES))) == [["OK"]] * HORSES
    send_month(scattered)
    [report] = timed("REPORT, scattered", lambda: ask("REPORT"))
    assert report[0] == "1000 of 1,000 horses heard, 900 to fetch.", report[0]
    headings = [line.split(":")[0] for line in report[2:]]
    assert headings == ["Staying out"] * 899 + ["Stray"] + ["Alone"] * 100, headings
finally:
    server.kill()
