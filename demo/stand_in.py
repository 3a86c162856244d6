"""A stand-in for a reader, to run the demo against: python3 stand_in.py PORT

It serves one connection on the loopback address, prints the commands that it gets, and stops.
With a PORT of 0, it takes any port that's free. It gives up after two minutes of silence.
Well B7 reads 0.0207, and so on. B2 is over range, and column 3's lines are dropped the first time.
"""
import socket
import string
import sys
import zlib

ROWS = list(string.ascii_uppercase) + ["A" + letter for letter in "ABCDEF"]


def position(name):
    row = name.rstrip(string.digits)
    return ROWS.index(row) + 1, int(name[len(row):])


def well_line(name):
    reading = "OVER" if name == "B2" else "0.%02d%02d" % position(name)
    return f"WELL {name} {reading}\n"


def stream(wells, whole_read):
    checksum = zlib.crc32("".join(map(well_line, whole_read)).encode())
    return "".join(map(well_line, wells)) + f"END {checksum:08x}\n"


def serve(connection):
    whole_read = []
    for command in connection.makefile():
        print(command, end="", flush=True)
        verb, *words = command.split()
        answer = f"OK {verb}\n"
        if verb == "READ":
            whole_read = words
            answer += stream([name for name in words if position(name)[1] != 3], whole_read)
        elif verb == "RESEND":
            answer += stream(words, whole_read)
        connection.sendall(answer.encode())


socket.setdefaulttimeout(120)
with socket.create_server(("127.0.0.1", int(sys.argv[1]))) as listener:
    print("listening on 127.0.0.1:%d" % listener.getsockname()[1], flush=True)
    with listener.accept()[0] as client:
        serve(client)
