import system { FakeLog, FakeStdout }

test "summarizing both libraries before indexing either saves 6 GB" {
  var stdout = FakeStdout.new()
  code = with Console = edit stdout, Log = FakeLog.new() { main() }
  expect code == 0
  expect stdout.out.utf8_lossy().trim_end() == """
    One branch at a time: 30 GB at the peak
      photos A   #################### 20
      summary A  ######################## 24        frees photos A
      index A    ######### 9                        frees summary A
      photos B   ########################## 26
      summary B  ############################## 30  frees photos B
      index B    ################## 18              frees summary B
      compare    #################### 20            frees index A, index B
    Best overall: 24 GB at the peak
      photos A   #################### 20
      summary A  ######################## 24        frees photos A
      photos B   ################### 19
      summary B  ####################### 23         frees photos B
      index A    ########## 10                      frees summary A
      index B    ################## 18              frees summary B
      compare    #################### 20            frees index A, index B
    """
}
