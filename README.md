# Draw Control Server

A TCP server that counts what loaders draw from each stope, and refuses any report that would take a stope past its allowance.
