# Prints a scene. Call begin_scene, then element for each one, then any events, and then end_scene.

BEGIN { banner = ", \"banner\": true" }

# Random numbers that a seed repeats, with any awk.
function start_random(seed) { state = seed * 7654321 % 2147483647 }
function below(n) { state = state * 16807 % 2147483647; return int(state / 2147483647 * n) }

# A showing has to be above 50% for `for_ms`. In some awks, %d is too narrow for `end_ms`.
function begin_scene(width, height, for_ms, end_ms) {
  printf "{\"viewport\": {\"width\": %d, \"height\": %d}, \"end_ms\": %.0f,", width, height, end_ms
  printf "\"rule\": {\"above_percent\": 50, \"for_ms\": %d}, \"elements\": [", for_ms
}

# `more` has any other fields, each after a comma, as `banner` and `inside` give them.
function element(name, x, y, width, height, more) {
  printf "%s{\"name\": \"%s\", \"x\": %d, \"y\": %d, \"width\": %d, \"height\": %d%s}\n",
    (elements++ ? "," : ""), name, x, y, width, height, more
}

function inside(parent) { return ", \"parent\": \"" parent "\"" }

function event(at_ms, verb, name, field, value) {
  printf "%s{\"at_ms\": %d, \"do\": \"%s\", \"element\": \"%s\", \"%s\": %d}\n",
    (events++ ? "," : "], \"events\": ["), at_ms, verb, name, field, value
}

function scroll(at_ms, y) { event(at_ms, "scroll", "viewport", "y", y) }

function end_scene() { print "]}" }
