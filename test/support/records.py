"""Names and records for the scripts to publish. A record has no sign, and a line has one."""

BANK, CAFE, SHOP = (f"{name}.example 3600 NS ns1.host.net" for name in ("bank", "cafe", "shop"))


def longest_name(number):
    return ".".join([f"{number:063}", "b" * 63, "c" * 63, "d" * 61])


def record_of(size, number):
    return f"1 TXT {number:0{size - 6}}"


def longest_record(number):
    return record_of(2048, number)


def long_record(n):
    return f"name{n}.example {record_of(400, n)}"


def additions(start, count):
    return [f"+ n{n}.example 3600 NS ns1.host.net" for n in range(start, start + count)]


def export(host, count=100_000):
    return [f"n{n}.example 3600 NS ns{i}.{host}" for i in (1, 2) for n in range(count)]


def delegations(sign, numbers):
    return [f"{sign} name{n}.example 86400 NS ns{i}.host{n % 977}.net" for n in numbers for i in (1, 2)]
