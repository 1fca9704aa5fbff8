# The wording has changed, and the process id is new in every run.
$ echo "Started as process $$"; seq 3; echo "* all done *"
| Running with pid *
| ...
| done

# This one still passes.
$ echo hello
| hello

# This one has begun to vary.
$ echo "session $$"
| session 1
