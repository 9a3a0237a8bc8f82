; A billing helpline. The digit keys are 0 to 9, star is 10 and hash is 11.

function helpline 0
  r1 = act ask_account
  r0 = call read_number          ; the account
menu:
  r1 = act offer_menu
  r1 = wait
  r2 = constant 1
  r2 = equal r1 r2
  jump_if r2 balance
  r2 = constant 2
  r2 = equal r1 r2
  jump_if r2 pay
  r1 = act say_goodbye
  return r0
balance:
  r3 = act look_up_balance r0
  r1 = act say_balance r3        ; r3 isn't read again, so it's never saved
  jump menu
pay:
  r1 = call take_payment r0
  jump menu

function take_payment 1          ; r0 is the account
  r2 = act ask_amount
  r1 = call read_number          ; the amount in cents
  r2 = act ask_to_confirm r1
  r2 = wait
  r3 = constant 1
  r2 = equal r2 r3
  jump_if r2 confirmed
  return r2
confirmed:
  r2 = act charge r0 r1
  return r2

function read_number 0           ; reads digits until star or hash
more:
  r1 = wait
  r2 = constant 9
  r2 = less r2 r1
  jump_if r2 done
  r0 = call append_digit r0 r1
  jump more
done:
  return r0

function append_digit 2          ; never waits, so it isn't changed
  r2 = constant 10
  r0 = multiply r0 r2
  r0 = add r0 r1
  return r0
