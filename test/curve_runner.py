"""What the scripts that time long curves share. This isn't a test itself."""
import os
import subprocess


def curve_listing(values, *, decimals, seconds, output_bits=0, tables=None):
    """Returns the built program's listing for 2, 4, 8 or so on values, if it comes in time."""
    input_bits = len(values).bit_length() - 1
    command = [os.environ["PROGRAM"], "curve", str(input_bits), str(output_bits)]
    if tables is not None:
        command += ["--tables", str(tables)]
    lines = "".join(f"{value:.{decimals}f}\n" for value in values)
    return subprocess.check_output(command, input=lines, text=True, timeout=seconds)


def assert_total_size(listing, size, case):
    assert listing.endswith(f"\ntotal size={size}\n"), (case, listing.splitlines()[-1])
