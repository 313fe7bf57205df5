# Weather Codes to Captions

A TCP server that turns airport weather reports (METAR and SPECI) into short on-air captions.
