# film

Gathers a renderer's light samples into finished tiles. It's a library for C++, written in Stet.
