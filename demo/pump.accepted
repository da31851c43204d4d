# variable  kind    routine  handler  interrupted  count
ticks       read    now      timer    main         1  # The loop replaces this first deadline.
events      update  reset    timer    main         1  # Nothing acts on events yet,
events      update  reset    uart     main         1  # so it does no harm to lose one.
events      update  post     timer    uart         1
