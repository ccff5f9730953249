//go:build unix

package quietpeer

import (
	"os"
	"os/exec"
	"path/filepath"
	"strings"
	"testing"
)

// nextBlock returns the first fenced block in a language, and the text that follows it.
func nextBlock(t *testing.T, text, language string) (block, rest string) {
	_, text, _ = strings.Cut(text, "```"+language+"\n")
	block, rest, isFound := strings.Cut(text, "```")
	if !isFound {
		t.Fatalf("README.md has no %s block where one is expected", language)
	}
	return block, rest
}

func TestTheReadmesProgramRunsAsShown(t *testing.T) {
	project, err := filepath.Abs("../..")
	wantError(t, err, nil)
	readme, err := os.ReadFile(filepath.Join(project, "README.md"))
	wantError(t, err, nil)
	program, rest := nextBlock(t, string(readme), "go")
	commands, rest := nextBlock(t, rest, "sh")
	want, _ := nextBlock(t, rest, "text")

	var stderr strings.Builder
	shell := exec.Command("sh", "-ec", strings.ReplaceAll(commands, "DIR", `"$DIR"`))
	shell.Dir, shell.Env, shell.Stderr = t.TempDir(), append(os.Environ(), "DIR="+project), &stderr
	wantError(t, os.WriteFile(filepath.Join(shell.Dir, "main.go"), []byte(program), 0o600), nil)
	if got, err := shell.Output(); err != nil || string(got) != want {
		t.Errorf("got the error %v, and:\n%s%swant:\n%s", err, &stderr, got, want)
	}
}
