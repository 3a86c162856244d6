"""A stand-in for a reader, to run the demo against: python3 stand_in.py PORT [--jammed]

It serves one connection on the loopback address, prints the commands that it gets, and stops.
With a PORT of 0, it takes any port that's free. It gives up after two minutes of silence.
Well B7 reads 0.0207, and so on, plus 1 for each time that the plate has been kept. B2 is over range,
and column 3's lines are dropped the first time in each read. With --jammed, it refuses EJECT.
"""
import socket
import string
import sys
import zlib

ROWS = list(string.ascii_uppercase) + ["A" + letter for letter in "ABCDEF"]


def position(name):
    row = name.rstrip(string.digits)
    return ROWS.index(row) + 1, int(name[len(row):])


def well_line(name, keeps):
    reading = "OVER" if name == "B2" else "%d.%02d%02d" % (keeps, *position(name))
    return f"WELL {name} {reading}\n"


def stream(wells, whole_read, keeps):
    checksum = zlib.crc32("".join(well_line(name, keeps) for name in whole_read).encode())
    return "".join(well_line(name, keeps) for name in wells) + f"END {checksum:08x}\n"


def serve(connection):
    whole_read = []
    keeps = 0
    for command in connection.makefile():
        print(command, end="", flush=True)
        verb, *words = command.split()
        answer = f"OK {verb}\n"
        if verb == "READ":
            whole_read = words
            answer += stream([name for name in words if position(name)[1] != 3], whole_read, keeps)
        elif verb == "RESEND":
            answer += stream(words, whole_read, keeps)
        elif verb == "KEEP":
            keeps += 1
        elif verb == "EJECT" and "--jammed" in sys.argv:
            answer = "ERR EJECT JAMMED\n"
        connection.sendall(answer.encode())


socket.setdefaulttimeout(120)
with socket.create_server(("127.0.0.1", int(sys.argv[1]))) as listener:
    print("listening on 127.0.0.1:%d" % listener.getsockname()[1], flush=True)
    with listener.accept()[0] as client:
        serve(client)
