# Dusk Schedule for Switches

A UDP server that turns lighting rules based on sunrise and sunset into exact switching times.

    stet build
    tmp/main --listen 127.0.0.1:7878
