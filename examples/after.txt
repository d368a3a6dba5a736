# Milliseconds, in the order that they were measured.
decode   447 451 446 449 452 448 447 450 449 446
encode   97 98 97 97 96 98 97 97 98 97
index    244 231 268 252 226 259 238 271 249 240
lookup   2 3 2 2 2 3 2 2 3 2
render   47.9 48.2 48.0 47.8 48.1 48.0 48.3 47.9 48.1 48.0
sort     168 170 172 175 178 181 184 187 190 192
startup  35.2 35.0 35.9
