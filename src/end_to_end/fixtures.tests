// The programs and saved profiles that tests on several subjects use.

// main takes 6 cycles of its own. countdown takes 17 in each of two levels, and 3 in the last.
pub const recursive = """
  fn main
    set r1, 2
    call countdown
    ret
  fn countdown
    jeq r1, 0, end
    work 10
    sub r1, r1, 1
    call countdown
  end:
    ret
  fn unused
    ret
  """

// This is what was saved before profiles had lines.
pub const saved_without_lines = `{"interval":1,"seed":5,"answer":0,"cycles":43,"tree":{`
  + `"names":["main","countdown","unused"],"nodes":[`
  + `{"function":0,"depth":0,"own":6},{"function":1,"depth":1,"own":17},`
  + `{"function":1,"depth":2,"own":17},{"function":1,"depth":3,"own":3}],"samples":43}}`

pub const saved_recursive = saved_without_lines.trim_suffix("}")
  + `,"listing":{"lines":[`
  + `{"function":0,"number":2,"text":"set r1, 2","own":1,"total":1},`
  + `{"function":0,"number":3,"text":"call countdown","own":3,"total":40},`
  + `{"function":0,"number":4,"text":"ret","own":2,"total":2},`
  + `{"function":1,"number":6,"text":"jeq r1, 0, end","own":3,"total":3},`
  + `{"function":1,"number":7,"text":"work 10","own":20,"total":20},`
  + `{"function":1,"number":8,"text":"sub r1, r1, 1","own":2,"total":2},`
  + `{"function":1,"number":9,"text":"call countdown","own":6,"total":23},`
  + `{"function":1,"number":11,"text":"ret","own":6,"total":6}],"unsampled_lines":1,`
  + `"loops":[]}}`

pub const shared_callee = """
  fn main
    call a
    call b
    ret
  fn a
    work 10
    call b
    ret
  fn b
    work 20
    ret
  """

pub const shared_callee_report = """
  67 cycles, 67 samples, answer 0 (--interval 1 --seed 1)

  function    own  cycles  margin  samples   total  cycles  margin  samples
  b         65.7%      44      ±0       44   65.7%      44      ±0       44
  a         22.4%      15      ±0       15   55.2%      37      ±0       37
  main      11.9%       8      ±0        8  100.0%      67      ±0       67
  """

pub const nested_loops = """
  fn main
    set r1, 2
  rows:
    set r2, 3
  cells:
    call\thelp   # once for each cell
    sub r2,r2,1
    jne r2, 0, cells
    sub r1,  r1, 1
    jne r1, 0, rows
    call help
    ret

  fn help
    rem r3, r1, 7
    ret
  fn unused
    work 5
    ret
  """

pub const unsampled_short = `{"interval":1000000,"seed":1,"answer":0,"cycles":67,`
  + `"tree":{"names":["main","a","b"],"nodes":[],"samples":0}}`

pub const unsampled_long = `{"interval":1000000,"seed":2,"answer":7,"cycles":98,`
  + `"tree":{"names":["main","b"],"nodes":[],"samples":0}}`

// main isn't the first function, and calls itself. _f2 has two callers, and the loops overlap.
pub const unusual = `{"interval":1,"seed":1,"answer":0,"cycles":72,"tree":{"names":["_f2",`
  + `"main"],"nodes":[{"function":1,"depth":0,"own":28},{"function":1,"depth":1,"own":14},`
  + `{"function":0,"depth":2,"own":12},{"function":0,"depth":1,"own":18}],"samples":72},`
  + `"listing":{"lines":[`
  + `{"function":0,"number":2,"text":"work 4","own":20,"total":20},`
  + `{"function":0,"number":3,"text":"ret","own":10,"total":10},`
  + `{"function":1,"number":5,"text":"add r1, r1, 1","own":3,"total":3},`
  + `{"function":1,"number":6,"text":"jge r1, 2, out","own":3,"total":3},`
  + `{"function":1,"number":9,"text":"call _f2","own":6,"total":18},`
  + `{"function":1,"number":11,"text":"add r2, r2, 1","own":3,"total":3},`
  + `{"function":1,"number":12,"text":"jlt r2, 2, one","own":3,"total":3},`
  + `{"function":1,"number":13,"text":"call main","own":6,"total":32},`
  + `{"function":1,"number":14,"text":"jlt r2, 3, two","own":2,"total":2},`
  + `{"function":1,"number":15,"text":"jne r0, 0, same","own":1,"total":1},`
  + `{"function":1,"number":17,"text":"call _f2","own":9,"total":27},`
  + `{"function":1,"number":18,"text":"ret","own":6,"total":6}],"unsampled_lines":0,"loops":[`
  + `{"function":1,"first_line":7,"last_line":12,"label":"one","own":12,"total":24},`
  + `{"function":1,"first_line":8,"last_line":15,"label":"same","own":21,"total":59},`
  + `{"function":1,"first_line":10,"last_line":14,"label":"two","own":14,"total":40}]}}`
