#!/bin/sh
# An importer proves some of the package's claims again, and that can fail even though they pass here.
# It takes minutes with an empty cache, so the gate doesn't run it. Run it from the project's top.
exec sh test/importer.sh --prove
