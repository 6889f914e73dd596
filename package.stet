stet 55 sha384:26ddffcae810c9e652173bd82c143449b901fbec22662ef3d37be99e9c436ea6b13803723d2f2c6d0cbd96cded67af8a

// All that this program may access. $1 is the program that `bedtime run` is given.
limits src/main.stet
  may run $--sleep *, $1 *, /proc/self/exe supervise *
  may read /etc/localtime, /usr/share/zoneinfo, /proc/sys/kernel/random/boot_id
  may edit $--state, /var/lib/bedtime
  may connect to $--socket, $BEDTIME_SOCKET, /run/bedtime/socket
  may listen on $--socket, $BEDTIME_SOCKET, /run/bedtime/socket
  only src/job may use exec.any_program
  only src/sleeper may use exec.start
