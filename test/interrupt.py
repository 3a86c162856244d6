"""Runs a script, and stops it between cycles: python3 interrupt.py SIGNAL LOG KEEPS COMMAND...

It sends the signal, such as INT, once the stand-in's LOG shows so many KEEPs, and exits with 0 only
if the script does. A shell can't do this job, since what it starts in the background ignores SIGINT.
"""
import pathlib
import signal
import subprocess
import sys
import time

name, log, keeps, *command = sys.argv[1:]
script = subprocess.Popen(command, preexec_fn=lambda: signal.signal(signal.SIGINT, signal.SIG_DFL))
while script.poll() is None and pathlib.Path(log).read_text().count("KEEP") < int(keeps):
    time.sleep(0.01)

time.sleep(0.2)
script.send_signal(signal.Signals["SIG" + name])
sys.exit(script.wait() != 0)
