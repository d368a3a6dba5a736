# Milliseconds, in the order that they were measured.
decode   412 409 415 411 410 413 412 408 414 411
encode   96 97 96 95 96 97 96 96 95 97
index    230 251 219 262 240 228 247 235 256 224
lookup   2 2 3 2 2 2 3 2 2 2
render   55.1 55.4 54.9 55.2 55.0 55.3 55.1 54.8 55.2 55.0
sort     180 181 179 180 182 181 180 179 181 180
startup  31.0 31.4 31.2
