# Reads process IDs that have been freed from the first pipe, starts a stranger with each, and then
# writes to the second. It needs no privileges: it uses up IDs until the kernel comes round again.
import _thread
import os
import signal
import sys

LAPS = 30  # Another process may get to an ID first.
NEAR = 20

with open("/proc/sys/kernel/pid_max") as file:
    pid_max = int(file.read())


def use_id():
    """Starts a thread, which takes an ID much more cheaply than a process, and returns that ID."""
    used = []
    done = _thread.allocate_lock()
    done.acquire()
    _thread.start_new_thread(lambda: (used.append(_thread.get_native_id()), done.release()), ())
    done.acquire()
    return used[0]


def start_stranger(wanted):
    """Like the process that had its ID, it leads a session and a group."""
    pid = os.fork()
    if pid == 0:
        if os.getpid() in wanted:
            os.setsid()
            os.execvp("sleep", ["sleep", "100"])
        os._exit(0)
    if pid in wanted:
        print(pid, flush=True)
        wanted.remove(pid)
    else:
        os.waitpid(pid, 0)
    return pid


signal.alarm(100)
with open(sys.argv[1]) as pipe:
    wanted = {int(word) for word in pipe.read().split()}

last = use_id()
for _ in range(LAPS * pid_max):
    if not wanted:
        break
    # After the highest ID, the kernel goes back to 300.
    is_near = any(0 < (pid - last) % (pid_max - 300) <= NEAR for pid in wanted)
    last = start_stranger(wanted) if is_near else use_id()

with open(sys.argv[2], "w") as pipe:
    pipe.write("\n")
